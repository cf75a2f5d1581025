import test_tabs { css, open_tab, wait }
import ./listening { FakeSpeaker, listen, strip_heard }
import ./reading { mark, notices, ring, strip, yours }
import ./speaker { Speaker }

with test_tabs, Speaker = FakeSpeaker {}

// The fourth attic's answer is "3@1 4@1 / - 6@3".
test "the strips are the selected tile's, and play as they're written" {
  tab = open_tab("/?attic=4")
  tab.click(css("#tile-A2"))
  expect strip(tab, "clue-A") == "X..oo.o.oo.."
  expect listen(tab, "Listen to row A") == "X..oo.o.oo.."
  expect strip(tab, "clue-2") == "o.o.o...X..."
  expect listen(tab, "Listen to column 2") == "o.o.o...X..."
}

test "yours is the mixture of the marks, with each drip too many shown" {
  tab = open_tab("/?attic=4")
  mark(tab, "A1", "3@1")
  mark(tab, "A2", "2@1")
  expect strip(tab, "yours-A") == "X.ooo.X.ooo."
  expect listen(tab, "Listen to yours for row A") == "X.ooo.X.ooo."
  expect strip(tab, "yours-2") == "o.o.o.o.o.o."
  expect tab.count(css("#yours-A .too-many")) == 3
  expect tab.name_of(css("#yours-A .cell:nth-child(8)")) == "Beat 7: crowded, too many"
}

test "yours never has too many on a beat that's crowded in the pan" {
  tab = open_tab("/?attic=12")
  for name in ["C1", "C2", "C3"] { mark(tab, name, "6@2") }
  expect strip(tab, "clue-C") == "oXXooXoXXooX" and yours(tab, "C") == ".X.....X...."
  for name in ["C1", "C2"] { mark(tab, name, "6@1") }
  expect yours(tab, "C") == "#o....#o...."
  for beat in [1, 7] {
    expect tab.name_of(css("#yours-C > :nth-child({beat + 1})")) == "Beat {beat}: crowded, too many"
  }
}

test "a mark that's made while yours is playing joins in" {
  tab = open_tab("/?attic=4")
  tab.click("Listen to yours for row A")
  wait(360ms * 3 + 200ms)
  expect tab.name_of(css(".now")) == "Beat 4: silent"
  mark(tab, "A1", "2@1")
  wait(360ms * 6)

  // Beat 5 starts within half a second of the mark.
  expect strip_heard() == "......o.o."
}

test "pointing at a rhythm lights its beats, and otherwise the mark's are lit" {
  tab = open_tab("/?attic=4")
  mark(tab, "A1", "6@2")
  tab.hover("every 4 from beat 3")
  expect tab.texts(css(".numbers .tried")) == ["3", "7", "11"]
  tab.hover(css("h1"))
  expect tab.texts(css(".numbers .tried")) == ["2", "8"]
}

test "with the strips off, a clue is heard but no beat of it is shown" {
  tab = open_tab("/?attic=4")
  tab.click("Written strips")
  mark(tab, "A1", "2@2")
  expect listen(tab, "Play row A") == "X..oo.o.oo.."
  wait(200ms)
  expect strip(tab, "clue-A") == "____________" and ring(tab, "A") == "____________"
  expect tab.count(css(".too-many, .ripple.crowded")) == 0
  tab.click("Written strips")
  expect tab.count(css("#yours-A .too-many")) == 4 and tab.count(css(".ripple.crowded")) == 1
}

test "what's jotted by ear is kept, and changes neither the sound nor the real strip" {
  tab = open_tab("/?attic=4")
  tab.click("Written strips")
  for (beat, clicks) in [(2, 1), (3, 2), (4, 3), (5, 4)] {
    for _ in 0..clicks { tab.click(css("#clue-A > :nth-child({beat + 1})")) }
  }

  tab.reload()
  expect strip(tab, "clue-A") == "_.oX________" and ring(tab, "A") == "_.oX________"
  expect strip(tab, "clue-1") == "____________"
  expect listen(tab, "Play row A") == "X..oo.o.oo.."
  tab.click("Written strips")
  expect strip(tab, "clue-A") == "X..oo.o.oo.."
}

test "a blank beat reads differently from a silent one, on a strip and on a pan" {
  tab = open_tab("/?attic=4")
  expect tab.attribute(css("#pan-A"), "aria-description") is none
  tab.click("Written strips")
  tab.click("Your note for beat 2 of row A: blank")
  expect tab.is_visible("Your note for beat 2 of row A: silent")
  expect tab.attribute(css("#pan-A"), "aria-description")
    == "Your notes: blank, silent{", blank".repeat(10)}."
  expect tab.texts(css(".legend span")) == ["blank", "silent", "single", "crowded"]
}

test "jots that were saved before there were blanks carry over" {
  tab = open_tab("/?attic=4")
  tab.store(:local, "sheet/4", `{"tiles":[],"jots":[{"line":{"row":0},"beat":3,"pulse":"single"}]}`)
  tab.reload()
  tab.click("Written strips")
  expect strip(tab, "clue-A") == "___o________" and notices(tab).is_empty()
}

test "a silent jot counts as work" {
  tab = open_tab("/?attic=drizzle-3")
  tab.click("Written strips")
  tab.click("Your note for beat 1 of row A: blank")
  tab.reload()
  expect strip(tab, "clue-A") == ".___________"
  tab.click("Attics")
  expect tab.texts(css(".unfinished button")) == ["Drizzle No. 3"]
  tab.click("Close")
  tab.click("Start over")
  expect tab.is_visible("Clear your work on Drizzle?")
}
