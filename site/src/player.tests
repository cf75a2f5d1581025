import test_tabs { BrowserTab, css, open_tab, wait }
import ./listening { FakeSpeaker, beats_heard, listen, metronome_heard, sounds_heard, strip_heard }
import ./other_tab { mark_elsewhere }
import ./reading { mark, ring }
import ./sound { Sound }

with test_tabs, Speaker = FakeSpeaker {}

test "every pan plays what's written on it" {
  tab = open_tab(each("/?attic=12", "/?attic=tempest-1"))
  for label in ["A", "B", "C", "D"] { expect listen(tab, "Play row {label}") == ring(tab, label) }
  for label in ["1", "2", "3", "4"] {
    expect listen(tab, "Play column {label}") == ring(tab, label)
  }
}

test "a pan loops until it's clicked again" {
  tab = open_tab("/?attic=4")
  tab.click("Play row A")
  wait(360ms * 23 + 200ms)
  tab.click("Play row A")
  wait(5s)
  expect strip_heard() == "X..oo.o.oo..X..oo.o.oo.."
  expect tab.attribute("Play row A", "aria-pressed") == "false"
}

test "another pan takes over from the top of the loop, and has the only playhead" {
  tab = open_tab("/?attic=4")
  tab.click("Play row A")
  wait(1s)
  expect listen(tab, "Play row B") == "..o.....o..."
  wait(360ms * 3 + 200ms)
  expect tab.count(css(".playhead")) == 1
  expect tab.attribute(css("#pan-B .playhead"), "cx") == "29"
}

test "the metronome knocks on beat 1, and can be turned off in the middle of a loop" {
  tab = open_tab("/")
  tab.click("Play row B")
  wait(500ms)
  tab.click("Metronome")
  wait(360ms * 3)

  // The third beat starts within half a second of the change.
  expect sounds_heard() == [[Sound.knock], [Sound.tick], [Sound.tick], [], []]
}

test "a pan, yours and others all knock on beat 1 of each loop, unless the metronome is off" {
  control = each(
    "Play row A",
    "Listen to column 1",
    "Listen to yours for row A",
    "Listen to yours for column 1",
    "Listen to others for row A",
  )
  (has_metronome, one_loop) = each((true, "K-----------"), (false, ""))
  tab = open_tab("/?attic=4")
  mark(tab, "A1", "2@2")
  if control.contains("others") { tab.click("Take out my leaks") }
  if not has_metronome { tab.click("Metronome") }
  tab.click(control)
  wait(360ms * 23 + 200ms)
  expect beats_heard().size == 24
  expect metronome_heard() == one_loop.repeat(2)
}

test "going to another attic stops the dripping, and its pans then play its own leaks" {
  tab = open_tab("/?attic=4")
  tab.click("Play row A")
  wait(100ms)
  tab.click("Attics")
  tab.click("1. First Drop")
  wait(5s)
  expect beats_heard().size == 1
  expect listen(tab, "Play row A") == "o...o...o..."
}

test "going back to another solved attic stops the piece" {
  tab = open_tab("/?attic=1")
  mark(tab, "A2", "4@1")
  tab.click("Next attic")
  mark(tab, "A2", "3@2")
  mark(tab, "B1", "6@4")
  expect is_sounding()
  tab.back()
  expect tab.is_visible("Play it") and not is_sounding()
}

test "the tempo sets the length of a beat, and is remembered" {
  (tempo, length, count) = each(("Slow", 520, 10), ("Steady", 360, 14), ("Brisk", 240, 21))
  tab = open_tab("/")
  tab.click(tempo)
  tab.reload()
  tab.click("Play row A")
  wait(5s)
  expect beats_heard().map(beat => beat.length_ms) == List.filled(count, length)
}

test "hiding the tab stops the dripping" {
  tab = open_tab("/")
  tab.click("Play row A")
  wait(100ms)
  tab.hide()
  wait(5s)
  expect beats_heard().size == 1
}

test "a browser with no sound says so, and still shows the beat" {
  Speaker.wake.answer_next(each(:unavailable, :timed_out))
  tab = open_tab("/")
  tab.click("Play row A")
  wait(3s)  // The speaker is given two seconds to wake.
  expect tab.has_text(css(".alert"), "isn't playing sound")
  expect tab.count(css(".playhead")) == 1
  tab.click("Play row B")
  expect tab.count(css(".alert")) == 0
}

test "with no sound, the playhead still keeps the tempo" {
  Speaker.wake.answer_next(:unavailable)
  tab = open_tab("/?attic=1")
  tab.click("Slow")
  tab.click("Play row A")
  wait(3s)
  expect tab.name_of(css("#clue-A .now")) == "Beat 6: silent"
}

fn is_sounding() -> Bool {
  count = beats_heard().size
  wait(400ms)
  beats_heard().size > count
}

test "yours stops for good once the selected tile has left its line" {
  tab = open_tab("/?attic=3")
  tab.click("Listen to yours for row A")
  for (name, plays_on) in [("A2", true), ("B2", false), ("A1", false)] {
    tab.click(css("#tile-{name}"))
    expect is_sounding() == plays_on
  }
}

test "so does others when an arrow moves it, but a pan plays on" {
  tab = open_tab("/?attic=3")
  tab.click("Take out my leaks")
  tab.click("Listen to others for column 1")
  for (key, plays_on) in [("down", true), ("right", false)] {
    tab.press(key)
    expect is_sounding() == plays_on
  }

  tab.click("Play row A")
  tab.click(css("#tile-B1"))
  expect is_sounding()
}

test "a hint that selects a tile in another row stops yours" {
  tab = open_tab("/?attic=3")
  tab.click("Listen to yours for row A")
  expect is_sounding()
  tab.click("Hint")
  expect tab.is_visible("Tile B1") and not is_sounding()
}

type Move = click(Text) | focus(Text) | press(Text) | take_hint | turn_switch | solve_elsewhere

fn make(tab: BrowserTab, move: Move) {
  match move {
    :click(name) => tab.click(css("#tile-{name}"))
    :focus(name) => tab.focus(css("#tile-{name}"))
    :press(key) => tab.press(key)
    :take_hint => tab.click("Fill in B1 for me")
    :turn_switch => tab.click("Take out my leaks")
    :solve_elsewhere => for (spot, code) in [(0, "4@3"), (1, "2@2"), (3, "6@5")] {
      mark_elsewhere(tab, "3", spot, code)
    }
  }
}

test "whatever happens, yours or others sounds just while it's on screen, and a pan plays on" {
  set_time_limit(120s)
  control = each(
    "Listen to yours for row A",
    "Listen to yours for column 1",
    "Listen to others for row A",
    "Listen to others for column 1",
    "Listen to row A",
  )
  move = each(
    Move.click("A2"),
    :click("B1"),
    :focus("B2"),
    :press("down"),
    :press("right"),
    :press("h"),
    :press("d"),
    :take_hint,
    :turn_switch,
    :solve_elsewhere,
  )
  tab = open_tab("/?attic=3")
  if control.contains("others") { tab.click("Take out my leaks") }
  tab.click("Hint")
  tab.click(css("#tile-A1"))
  tab.click(control)
  expect is_sounding()
  make(tab, move)
  is_on_screen = tab.count(css(".play[aria-label='{control}']")) > 0
  expect is_sounding() == (is_on_screen or control == "Listen to row A")
}
