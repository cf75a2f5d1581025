// A speaker for tests, and helpers that write down what it has played so far.
import test_tabs { BrowserTab, wait }
import ./attic { Pulse }
import ./samples { written }
import ./sound { Sound }
import ./speaker { Speaker }

with Speaker = FakeSpeaker {}

pub data SentBeat { sounds: List<Sound>, length_ms: Int, start: Moment }

// It keeps time as the real one does. `beats` leaves out those that were dropped.
//
// A page that's unloading can't reach a fake, so stop the sound before a reload or a visit.
pub shared type FakeSpeaker { pub beats: List<SentBeat> = [], pub next_start: Moment? = none }

pub FakeSpeaker is Speaker {
  fn wake(self) -> Speaker.wake { :ready }

  fn hush(edit self) {
    now = Clock.now()
    @beats.retain(beat => beat.start <= now)
    @next_start = none
  }

  fn prepare(self, _sounds: [Sound]) {}

  fn play(edit self, sounds: [Sound], length_ms: Int) -> Duration {
    now = Clock.now()
    start = @next_start else (now + speaker.start_delay)
    @beats.push(SentBeat { sounds, length_ms, start })
    @next_start = start + Duration.from_ms(length_ms)

    // During a wait, a fake's clock lags the page's by one timer. So this takes a beat that the
    // page has waited to send as being on time. The scripts in test/ check that it is.
    min(start - now, speaker.lead)
  }
}

pub fn beats_heard() -> List<SentBeat> {
  now = Clock.now()
  Speaker.beats.filter(beat => beat.start <= now)
}

// The sounds of each beat that has been heard.
pub fn sounds_heard() -> List<List<Sound>> { beats_heard().map(beat => beat.sounds) }

// The drips of each beat that has been heard, written as a strip.
pub fn strip_heard() -> Text { written(sounds_heard().map(sounds => pulse_in(sounds))) }

// The same for the metronome, with "K" for a knock and "-" for a tick.
pub fn metronome_heard() -> Text { sounds_heard().map(sounds => metronome_in(sounds)).join("") }

// Clicks a control, and gives the strip of the first twelve beats that follow.
pub fn listen(tab: BrowserTab, control: Str) -> Text {
  first = beats_heard().size
  tab.click(control)
  wait(360ms * 12)
  strip_heard()[first..first + 12]
}

fn pulse_in(sounds: [Sound]) -> Pulse {
  if sounds.has(:splash) { :crowded } else if sounds.has(:plink) { :single } else { :silent }
}

fn metronome_in(sounds: [Sound]) -> Text {
  if sounds.has(:knock) { "K" } else if sounds.has(:tick) { "-" } else { "" }
}
