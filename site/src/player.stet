// What's playing, and which beat it has reached.
import ./game
import ./grid { Line }
import ./preferences
import ./rhythm { Beat, loop_beats }
import ./sound { Sound, clue_sounds }
import ./speaker { Speaker }

pub type Track = clue(Line) | guess(Line)

pub var playing: Track? = none
pub var has_no_sound = false

// How many beats of the track came before the one that's being heard.
var step: Size? = none

pub live line: Line? = if @playing is some(:clue(heard) | :guess(heard)) { heard } else { none }

pub fn beat_of(track: Track) -> Beat? {
  if @playing != track { return none }
  (try @step) % loop_beats
}

pub fn toggle(track: Track) {
  if @playing == track { stop() } else { play(track) }
}

pub fn stop() {
  play.stop()
  @playing = none
  @step = none
}

pub action play(track: Track) {
  restart if running

  @playing = track
  @step = none
  @has_no_sound = await Speaker.wake() is not :ready

  var due = Clock.monotonic(), next: Size = 0
  loop {
    length = preferences.tempo.beat_length
    if not @has_no_sound { Speaker.play(sounds_at(track, next), length.ms()) }
    await sleep(speaker.lead)
    @step = next
    next += 1

    // After a stall, it carries on from here and doesn't rush through the beats that it missed.
    now = Clock.monotonic()
    due = max(due + length, now)
    await sleep(due - now)
  }
}

fn sounds_at(track: Track, position: Size) -> List<Sound> {
  beat = position % loop_beats
  match track {
    :clue(heard) => clue_sounds(game.clue(heard)[beat], beat, preferences.has_metronome)
    :guess(heard) => clue_sounds(game.guess.strip(heard)[beat], beat, preferences.has_metronome)
  }
}

task stop_on_leaving {
  restart on game.level

  stop()
  loop {
    await Window.wait_for(["visibilitychange"])
    if not Window.is_visible() { stop() }
  }
}
