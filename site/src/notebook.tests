import test_tabs { css, open_tab }
import ./listening { FakeSpeaker }
import ./reading { mark, marks, matched_pans }
import ./speaker { Speaker }

with test_tabs, Speaker = FakeSpeaker {}

test "a mark is drawn on its tile, and ticks the pans that it explains" {
  // The answer is "3@1 4@1 / - 6@3".
  tab = open_tab("/?attic=4")
  expect matched_pans(tab) == ""
  mark(tab, "A1", "3@1")
  mark(tab, "B1", "-")
  expect marks(tab) == ["every 3 from beat 1", "unknown", "dry", "unknown"]
  expect tab.attribute(css("#tile-A1 polygon"), "points") == "0,-37 37,0 0,37 -37,0"
  expect tab.texts(css("#tile-A1 text")) == ["every 3", "from 1"]
  expect matched_pans(tab) == "1"
  mark(tab, "B2", "6@3")
  expect matched_pans(tab) == "B1"
  tab.click("Erase this tile")
  expect matched_pans(tab) == "1"
}

test "a rhythm is ruled out by the switch or a right click, for that tile alone" {
  tab = open_tab("/?attic=4")
  tab.right_click("dry")
  tab.click("Rule out")
  tab.click("every 4 from beat 3")
  expect tab.texts(css(".ruled-out")) == ["dry", "3"]
  expect marks(tab)[0] == "unknown"
  expect tab.texts(css("#tile-A1 .left")) == ["14 left"]
  tab.click(css("#tile-A2"))
  expect tab.count(css(".ruled-out")) == 0
}
