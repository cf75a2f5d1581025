import test_tabs { css, open_tab }
import ./listening { FakeSpeaker }
import ./other_tab { mark_elsewhere }
import ./reading { dial, mark, marks, right_click, strip }
import ./speaker { Speaker }

with test_tabs, Speaker = FakeSpeaker {}

// The fourth attic's answer is "3@1 4@1 / - 6@3".
test "S crosses off what the silences forbid, on one tile, as one step, and marks nothing" {
  tab = open_tab("/?attic=4")
  for _ in 0..2 { tab.press("s") }
  expect dial(tab, "A1") == "4 left ?..?..?..?.." and tab.count(css(".tile .unknown")) == 3
  expect tab.name_of(css("#tile-A1"))
    == "A1: unknown, 4 left: dry, or every 3 from beat 1, or every 6 from beat 1, or every 6 from beat 4"
  tab.click("Undo")
  expect tab.texts(css("#tile-A1 .unknown")) == ["?"] and tab.is_disabled("Undo")
  tab.click("Redo")
  right_click(tab, "- 6@4")
  tab.press("s")
  expect dial(tab, "A1") == "2 left !..?..!..?.."
  tab.click(css("#tile-B1"))
  tab.click("Use silences")
  expect dial(tab, "B1") == "1 left ............" and marks(tab)[2] == "unknown"
}

test "S leaves a marked tile alone, and under Rule out it restores nothing" {
  tab = open_tab("/?attic=4")
  mark(tab, "A1", "2@2")
  saved = tab.stored(:local, "sheet/4")
  tab.press("s")
  expect tab.stored(:local, "sheet/4") == saved
  tab.click(css("#tile-A2"))
  right_click(tab, "- 4@1")
  tab.click("Rule out")
  for _ in 0..2 {
    tab.press("s")
    expect dial(tab, "A2") == "0 left ............"
  }

  tab.click("Hint")
  expect tab.is_visible("Listen again: A1 isn't every 2 from beat 2.")
}

test "with the strips off, S uses only the jotted silences, right or wrong" {
  tab = open_tab("/?attic=4")
  tab.click("Written strips")
  tab.press("s")
  expect tab.count(css(".ruled-out")) == 0 and tab.is_disabled("Undo")
  tab.click("Your note for beat 2 of row A: blank")
  tab.press("s")
  expect tab.texts(css(".ruled-out")) == ["2", "2", "2", "2"]
  expect tab.texts(css(".left")) == ["12 left"]
  tab.click("Your note for beat 1 of column 1: blank")
  tab.press("s")
  expect tab.texts(css(".left")) == ["8 left"]
  for _ in 0..3 { tab.click(css("#clue-1 > :nth-child(2)")) }
  expect strip(tab, "clue-1") == "____________" and tab.texts(css(".left")) == ["8 left"]
  tab.click("Hint")
  expect tab.is_visible("Listen again: you've ruled out the right answer for A1.")
}

test "S leaves a solved attic alone, even if this tab hasn't heard that it's solved" {
  tab = open_tab("/?attic=1")
  mark_elsewhere(tab, "1", 1, "4@1", is_heard: each(true, false))
  solved = tab.stored(:local, "sheet/1")
  tab.press("s")
  expect solved is not none and tab.stored(:local, "sheet/1") == solved
}
