// A speaker for tests, and helpers that write down what it was given.
import test_tabs { BrowserTab, wait }
import ./sound { Sound }
import ./speaker { Speaker }

pub data FakeSpeaker {}

pub FakeSpeaker is Speaker {
  fn wake(self) -> Speaker.wake { :ready }

  fn prepare(self, _sounds: [Sound]) {}

  fn play(self, _sounds: [Sound], _length_ms: Int) -> Duration { speaker.lead }
}

pub fn beats_played() -> List<List<Sound>> { Speaker.play.calls.map(call => call.args.sounds) }

// Clicks a control, and writes the drips of the first twelve beats that follow as a strip.
pub fn listen(tab: BrowserTab, control: Str) -> Text {
  first = beats_played().size
  tab.click(control)
  wait(360ms * 12)
  beats_played()[first..first + 12].map(sounds => drip_in(sounds)).join("")
}

pub fn drip_in(sounds: [Sound]) -> Text {
  if sounds.has(:splash) { "X" } else if sounds.has(:plink) { "o" } else { "." }
}

pub fn metronome_in(sounds: [Sound]) -> Text {
  if sounds.has(:knock) { "K" } else if sounds.has(:tick) { "-" } else { "" }
}
