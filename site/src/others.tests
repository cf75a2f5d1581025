// The Take out my leaks switch, and the Others strips that it shows.
import test_tabs { BrowserTab, css, open_blank_tab, open_tab, wait }
import ./listening { FakeSpeaker, beats_heard, listen, strip_heard }
import ./reading { mark, marks, matched_pans, others, right_click, ring, solve, strip }
import ./samples { attic_of }
import ./speaker { Speaker }

with test_tabs, Speaker = FakeSpeaker {}

const switch = "Take out my leaks"

fn open_with_others(address: Str) -> BrowserTab {
  tab = open_tab(address)
  tab.click(switch)
  tab
}

// The third attic's answer is "4@3 2@2 / - 6@5".
test "others takes the place of yours, and is the pan without the marked leaks" {
  tab = open_tab("/?attic=3")
  expect not tab.is_checked(switch)
  expect tab.texts(css(".play")) == ["row A", "yours", "column 1", "yours"]
  tab.click(switch)
  expect tab.texts(css(".play")) == ["row A", "others", "column 1", "others"]
  expect others(tab, "A") == ".ooo.ooo.ooo" and others(tab, "1") == "..o...o...o."
  mark(tab, "A1", "4@3")
  expect others(tab, "A") == ".o.o.o.o.o.o" and others(tab, "1") == "............"
  expect listen(tab, "Listen to others for row A") == ".o.o.o.o.o.o"
  expect listen(tab, "Listen to others for column 1") == "............"
  expect listen(tab, "Play row A") == ".ooo.ooo.ooo"
  expect ring(tab, "A") == ".ooo.ooo.ooo" and strip(tab, "clue-A") == ".ooo.ooo.ooo"
  expect matched_pans(tab) == "1"
}

test "a wrong mark takes drips away too, and each one too many is silent and flagged" {
  tab = open_with_others("/?attic=3")
  mark(tab, "A1", "3@1")
  expect others(tab, "A") == "!oo..o.o..oo" and others(tab, "1") == "!.o!.....!o."
  expect tab.name_of(css("#others-A .cell:nth-child(2)")) == "Beat 1: silent, too many"
  expect listen(tab, "Listen to others for row A") == ".oo..o.o..oo"
  expect listen(tab, "Listen to others for column 1") == "..o.......o."
  tab.click("Hint")
  expect tab.is_visible("Listen again: A1 isn't every 3 from beat 1.")
}

test "a crowded beat stays a splash until one of its own drips is taken out" {
  tab = open_with_others("/?attic=4")
  expect others(tab, "A") == "X..oo.o.oo.."
  mark(tab, "A1", "6@4")
  expect others(tab, "A") == "X...o.o.o..." and others(tab, "1") == "o.....o....."
  expect listen(tab, "Listen to others for row A") == "X...o.o.o..."
  tab.press("escape")
  mark(tab, "A1", "3@1")
  expect others(tab, "A") == "+...o...o..."
  expect tab.name_of(css("#others-A .cell:nth-child(2)")) == "Beat 1: single, may be more"
  expect listen(tab, "Listen to others for row A") == "o...o...o..."
}

test "may be more is unlike too many, and with the strips off there's neither" {
  tab = open_with_others("/?attic=4")
  for name in ["A1", "A2"] { mark(tab, name, "3@1") }
  expect others(tab, "A") == "?..!o.!.o!.."
  expect [1, 2, 4].map(beat => tab.name_of(css("#others-A > :nth-child({beat + 1})")))
    == ["Beat 1: silent, may be more", "Beat 2: silent", "Beat 4: silent, too many"]
  tab.click("Written strips")
  expect others(tab, "A") == "____________"
  expect tab.name_of(css("#others-A > :nth-child(2)")) == "Beat 1: blank"
  expect listen(tab, "Listen to others for row A") == "....o...o..."
}

// The Sieve's column 1 is "3@3 3@3 4@4", so it has two drips on beats 3, 6 and 9, and three on 12.
test "three drips on a crowded beat look and sound just like two, however many are marked" {
  tab = open_with_others("/?attic=8")
  expect others(tab, "1") == "..Xo.X.oX..X"
  for (name, code, written, heard) in [
    ("A1", "3@3", "..+o.+.o+..+", "..oo.o.oo..o"),
    ("B1", "3@3", "..?o.?.o?..?", "...o...o...."),
    ("C1", "3@3", "..?o.?.o?..?", "...o...o...."),
    ("C1", "4@4", "..?..?..?..?", "............"),
  ] {
    mark(tab, name, code)
    expect others(tab, "1") == written
    expect listen(tab, "Listen to others for column 1") == heard
    tab.press("escape")
  }

  expect matched_pans(tab) == "1"
}

// Cloudburst's row C is "2@2 2@1 3@3 6@2", so it has two drips on beats 2, 3, 6, 8, 9 and 12.
test "three drips that are marked where there are two aren't too many" {
  tab = open_with_others("/?attic=12")
  for name in ["C1", "C2", "C3"] { mark(tab, name, "6@2") }
  expect others(tab, "C") == "o?XooXo?XooX"
  expect listen(tab, "Listen to others for row C") == "o.XooXo.XooX"
}

test "in the largest attics, each line's others plays what it writes" {
  set_time_limit(120s)
  tab = open_with_others(each("/?attic=12", "/?attic=tempest-1"))
  for (row, column, code) in [("A", 1, "2@1"), ("B", 2, "3@2"), ("C", 3, "4@4"), ("D", 4, "6@3")] {
    mark(tab, "{row}{column}", code)
    for (line, label) in [("row", "{row}"), ("column", "{column}")] {
      expect listen(tab, "Listen to others for {line} {label}")
        == others(tab, label).replace("!", ".").replace("?", ".").replace("+", "o")
    }
  }
}

test "crossings take nothing out, and marks do so even while it plays" {
  tab = open_with_others("/?attic=5")
  tab.click(css("#tile-B1"))
  right_click(tab, "- 2@1 2@2 3@1 3@2 3@3 4@1 4@3 4@4 6@1 6@2 6@3 6@4 6@5 6@6")
  expect tab.texts(css("#tile-B1 .left")) == ["1 left"] and others(tab, "B") == "ooo.ooo.ooo."
  tab.click("Listen to others for row B")
  wait(360ms * 10 + 200ms)
  mark(tab, "B1", "4@2")
  expect others(tab, "B") == "o.o.o.o.o.o."
  wait(360ms * 12)
  tab.click("Undo")
  wait(360ms * 13)
  expect strip_heard() == "ooo.ooo.ooo." + "o.o.o.o.o.o." + "ooo.ooo.ooo."
}

test "it has the tempo, the only playhead, and its line's tiles lit" {
  tab = open_with_others("/?attic=5")
  tab.click("Slow")
  tab.click("Listen to others for column 1")
  wait(520ms * 5 + 200ms)
  expect beats_heard().map(beat => beat.length_ms) == List.filled(6, 520)
  expect tab.name_of(css("#others-1 .now")) == "Beat 6: single"
  expect tab.count(css(".now, .playhead")) == 1
  expect tab.texts(css(".sounding .name")) == ["A1", "B1"]
}

test "with the strips off, others plays, but is blank and takes no jots" {
  tab = open_with_others("/?attic=6")
  tab.click("Written strips")
  mark(tab, "B2", "6@2")
  tab.click("Your note for beat 5 of row B: blank")
  work = tab.stored(:local, "sheet/6")
  for label in ["B", "2"] {
    tab.click(css("#others-{label} > :nth-child(6)"))
    expect others(tab, label) == "____________"
  }

  expect work is not none and tab.stored(:local, "sheet/6") == work
  expect listen(tab, "Listen to others for row B") == "....o.....o."
  expect listen(tab, "Listen to others for column 2") == "..o...o...o."
  tab.click("Written strips")
  expect others(tab, "B") == "....o.....o." and others(tab, "2") == "..o...o...o."
}

test "with the strips off, nothing is flagged, even to a screen reader" {
  tab = open_with_others("/?attic=3")
  mark(tab, "A1", "3@1")
  tab.click("Written strips")
  expect others(tab, "A") == "____________"
  expect tab.name_of(css("#others-A .cell:nth-child(2)")) == "Beat 1: blank"
}

test "the switch starts off beside what an earlier page saved, and is kept" {
  tab = open_blank_tab()
  tab.store(:local, "preferences", `{"shows_strips":true,"has_metronome":false,"tempo":"slow"}`)
  tab.visit("/?attic=3")
  expect not tab.is_checked("Metronome") and tab.attribute("Slow", "aria-pressed") == "true"
  expect not tab.is_checked(switch)
  tab.click(switch)
  tab.reload()
  tab.click("Attics")
  tab.click("5. The Box Room")
  expect tab.is_checked(switch) and others(tab, "A") == "o.oo..o.oo.."
  expect not tab.is_checked("Metronome") and tab.attribute("Slow", "aria-pressed") == "true"
}

test "turning the switch stops yours or others, in this tab or from another" {
  tab = open_tab("/?attic=3")
  turner = if each(false, true) { open_tab("/?attic=5") } else { tab }
  for count, name in ["yours", "others"] {
    tab.click("Listen to {name} for row A")
    wait(500ms)
    turner.click(switch)
    wait(5s)
    expect beats_heard().size == 2 * (count + 1)
    expect tab.count(css(".now, .sounding, .play[aria-pressed=true]")) == 0
  }
}

test "a pan plays on unchanged as the switch is turned, which is no step for Undo" {
  tab = open_tab("/?attic=3")
  tab.click("Play row A")
  wait(200ms)
  for _ in 0..2 {
    tab.click(switch)
    expect tab.is_disabled("Undo") and tab.stored(:local, "sheet/3") is none
    wait(360ms * 7)
  }

  expect strip_heard() == ".ooo.ooo.ooo.oo"
}

test "the piece takes over from others, and plays on as the switch is turned" {
  tab = open_with_others("/?attic=3")
  tab.click("Listen to others for row A")
  solve(tab, attic_of("4@3 2@2 / - 6@5"))
  for bar in [2, 3] {
    tab.click(switch)
    wait(190ms * 13)
    expect tab.is_visible("Bar {bar} of 8")
  }
}

test "the switch leaves the work, a hint and the history as they were" {
  tab = open_tab("/?attic=3")
  mark(tab, "A1", "3@1")
  mark(tab, "B1", "-")
  tab.click("Undo")
  tab.click("Hint")
  work = tab.stored(:local, "sheet/3")
  for _ in 0..2 {
    tab.click(switch)
    expect work is not none and tab.stored(:local, "sheet/3") == work
    expect tab.is_visible("Listen again: A1 isn't every 3 from beat 1.")
  }

  tab.click(switch)
  tab.click("Redo")
  expect marks(tab) == ["every 3 from beat 1", "unknown", "dry", "unknown"]
  for _ in 0..2 { tab.click("Undo") }
  expect marks(tab)[0] == "unknown" and tab.is_disabled("Undo") and tab.is_checked(switch)
}
