import test_tabs { BrowserTab, css, open_tab, wait }
import ./listening { FakeSpeaker, beats_heard, sounds_heard, strip_heard }
import ./reading { agree, mark, marks, strip }
import ./sound { Sound }
import ./speaker { Speaker }

with test_tabs, Speaker = FakeSpeaker {}

fn solve_fourth_attic() -> BrowserTab {
  tab = open_tab("/?attic=4")
  mark(tab, "A1", "3@1")
  mark(tab, "A2", "4@1")
  mark(tab, "B2", "6@4")
  expect not tab.is_visible("Every leak is found.")
  mark(tab, "B2", "6@3")
  expect tab.is_visible("Every leak is found.")
  tab
}

fn solve_first_attic() -> BrowserTab {
  tab = open_tab("/?attic=1")
  mark(tab, "A2", "4@1")
  tab
}

test "the score has each leak's own rhythm, with the tune on top" {
  tab = solve_fourth_attic()
  expect tab.is_visible("Splash, for 3 tuned pans")
  expect tab.texts(css(".voice"))
    == ["A1 every 3 from beat 1", "A2 every 4 from beat 1", "B2 every 6 from beat 3"]
  expect strip(tab, "stave-A1") == "o..o..o..o.."
  expect strip(tab, "stave-B2") == "..o.....o..."
}

test "the piece starts by itself, brings the pans in, and ends after eight bars" {
  tab = solve_fourth_attic()
  wait(1m)
  bars = sounds_heard().chunks(12).map(bar => bar.map(sounds => "{sounds.size}").join(""))
  expect bars == ["100100100100", "200110101100"] + List.filled(6, Text("201110102100"))
  expect sounds_heard().all(sounds => sounds.all(sound => sound is :tuned(_)))
  expect tab.is_visible("Play it")
}

test "the piece keeps its own tempo, and the speaker is given its pitches" {
  _ = solve_fourth_attic()
  wait(190ms * 12 + 100ms)
  expect beats_heard().map(beat => beat.length_ms) == List.filled(13, 190)
  expect sounds_heard()[0] == [Sound.tuned(74)]
  expect sounds_heard()[12] == [Sound.tuned(59), Sound.tuned(81)]
}

test "the pans that are struck light up" {
  tab = solve_fourth_attic()
  wait(100ms)
  expect tab.texts(css(".tile:has(.struck) .name")) == ["A1"]
  expect tab.texts(css(".waiting b")) == ["A2", "B2"]
  wait(190ms * 32)
  expect tab.is_visible("Bar 3 of 8")
  expect tab.texts(css(".tile:has(.struck) .name")) == ["A2", "B2"]
}

test "a solved attic stays solved after a reload, and waits to be played" {
  tab = solve_fourth_attic()
  tab.click("Stop")
  tab.reload()
  played = beats_heard().size
  wait(2s)
  expect beats_heard().size == played
  tab.click("Play it")
  wait(100ms)
  expect beats_heard().size == played + 1
}

test "starting over in the middle of the piece stops it" {
  tab = solve_fourth_attic()
  wait(1s)
  tab.click("Start over")
  agree(tab)
  played = beats_heard().size
  wait(2s)
  expect beats_heard().size == played
  expect marks(tab) == ["unknown", "unknown", "unknown", "unknown"]
  expect tab.count(css(".tried")) == 0
}

test "a solved attic asks before starting over too, and Undo solves it again" {
  tab = solve_fourth_attic()
  tab.click("Start over")
  tab.click("Keep my work")
  expect tab.is_visible("Every leak is found.")
  tab.click("Start over")
  agree(tab)
  tab.click("Undo")
  expect tab.is_visible("Every leak is found.")
}

test "with no sound, the score still goes through its eight bars" {
  Speaker.wake.answer_next(:unavailable)
  tab = solve_first_attic()
  for (time, bar) in [(1s, 1), (9s, 5), (7s, 8)] {
    wait(time)
    expect tab.is_visible("Bar {bar} of 8") and not tab.is_visible("Play it")
  }

  wait(2s)
  expect tab.is_visible("Play it") and beats_heard().is_empty()
}

test "hiding the tab stops the piece, and showing it doesn't start it again" {
  tab = solve_first_attic()
  wait(1s)
  tab.hide()
  wait(2s)
  tab.show()
  wait(2s)
  expect beats_heard().size == 5 and tab.is_visible("Play it")
}

test "Undo stops the piece but not a pan, and Redo starts the piece again" {
  tab = solve_first_attic()
  wait(3s)
  tab.press("ctrl+z")
  wait(2s)
  expect beats_heard().size == 16
  tab.press("ctrl+shift+z")
  wait(1s)
  expect tab.is_visible("Bar 1 of 8") and tab.is_focused(css("#finale"))
  expect sounds_heard()[16..] == sounds_heard()[..5]
  tab.click("Play row A")
  tab.press("ctrl+z")
  wait(360ms * 12)
  expect tab.is_visible("Tile A2")
  expect strip_heard()[21..] == "o...o...o..."
}

test "an attic that another tab solves shows its score, and waits to be played" {
  tab = open_tab("/?attic=1")
  solve_first_attic().click("Stop")
  wait(2s)
  expect tab.is_visible("First Drop, for 1 tuned pan") and tab.is_visible("Play it")
  expect beats_heard().is_empty()
}
