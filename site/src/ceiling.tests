import test_tabs { css, open_tab }
import ./listening { FakeSpeaker }
import ./reading { cross_off, dial }
import ./speaker { Speaker }

with test_tabs, Speaker = FakeSpeaker {}

table Key | chord: Str {
  tab     | "tab"
  untab   | "shift+tab"
  right   | "right"
  down    | "down"
  dry     | "d"
  hint    | "h"
}

// Both of the attics below have these.
table Target | selector: Str {
  top_right  | "#tile-A2"
  lower_left | "#tile-B1"
  pan        | "#pan-2"
}

type Step = press(Key) | click(Target) | focus(Target) | switch_attic

test "whatever moves the focus or the selection, no other tile has the focus" (steps: [Step; 10]) {
  set_time_limit(120s)
  tab = open_tab("/?attic=4")
  tab.click("Attics")
  tab.click("5. The Box Room")
  tab.click(css("#tile-B2"))
  for step in steps {
    match step {
      :press(key) => tab.press(key.chord)
      :click(target) => tab.click(css(target.selector))
      :focus(target) => tab.focus(css(target.selector))
      :switch_attic => if tab.address() == "/?attic=5" { tab.back() } else { tab.forward() }
    }

    selected = tab.texts(css(".paper h2"))[0].replace("Tile ", "")
    expect tab.texts(css(".tile:focus .name")).all(name => name == selected)
    expect tab.texts(css(`.tile:not([tabindex="-1"]) .name`)) == [selected]
  }
}

test "a tile with crossings shows when it must, may and can't drip, and reads out its options" {
  tab = open_tab("/?attic=4")
  expect tab.count(css(".chances")) == 0
  cross_off(tab, "2@1 2@2 3@2 3@3 4@1 4@2 4@3 4@4 6@2 6@3 6@5 6@6")
  expect dial(tab, "A1") == "4 left ?..?..?..?.."
  cross_off(tab, "- 6@4")
  expect dial(tab, "A1") == "2 left !..?..!..?.."
  expect tab.attribute(css("#tile-A1 .may:nth-child(4)"), "cx") == "37"
  expect tab.name_of(css("#tile-A1"))
    == "A1: unknown, 2 left: every 3 from beat 1, or every 6 from beat 1"
  cross_off(tab, "3@1 6@1")
  expect dial(tab, "A1") == "0 left ............"
  expect tab.name_of(css("#tile-A1")) == "A1: unknown, 0 left"
  tab.click("dry, ruled out")
  expect tab.count(css(".chances")) == 0 and tab.name_of(css("#tile-A1")) == "A1: dry"
}
