import test_tabs { css, open_tab }
import ./listening { FakeSpeaker }
import ./reading { dial, right_click }
import ./speaker { Speaker }

with test_tabs, Speaker = FakeSpeaker {}

test "a tile with crossings shows when it must, may and can't drip, and reads out its options" {
  tab = open_tab("/?attic=4")
  expect tab.count(css(".chances")) == 0
  right_click(tab, "2@1 2@2 3@2 3@3 4@1 4@2 4@3 4@4 6@2 6@3 6@5 6@6")
  expect dial(tab, "A1") == "4 left ?..?..?..?.."
  right_click(tab, "- 6@4")
  expect dial(tab, "A1") == "2 left !..?..!..?.."
  expect tab.attribute(css("#tile-A1 .may:nth-child(4)"), "cx") == "37"
  expect tab.name_of(css("#tile-A1"))
    == "A1: unknown, 2 left: every 3 from beat 1, or every 6 from beat 1"
  right_click(tab, "3@1 6@1")
  expect dial(tab, "A1") == "0 left ............"
  expect tab.name_of(css("#tile-A1")) == "A1: unknown, 0 left"
  tab.click("dry, ruled out")
  expect tab.count(css(".chances")) == 0 and tab.name_of(css("#tile-A1")) == "A1: dry"
}
