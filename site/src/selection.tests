import test_tabs { css, open_tab }
import ./listening { FakeSpeaker }
import ./speaker { Speaker }

with test_tabs, Speaker = FakeSpeaker {}

test "playing a pan moves the selection into its line" {
  tab = open_tab("/?attic=5")
  tab.click("Play column 3")
  expect tab.is_visible("Tile A3")
  tab.click("Play row B")
  expect tab.is_visible("Tile B3")
  tab.click("Play column 2")
  expect tab.is_visible("Tile B2")
}

test "the last selection waits in its attic until another is made, but a hint doesn't" {
  tab = open_tab("/?attic=4")
  tab.click("Hint")
  tab.click(css("#tile-B2"))
  expect tab.count(css(".hint")) == 1
  tab.click("Attics")
  tab.click("5. The Box Room")
  expect tab.is_visible("Tile A1")
  tab.back()
  expect tab.is_visible("Tile B2") and tab.count(css(".hint")) == 0
  tab.forward()
  tab.click(css("#tile-B3"))
  tab.back()
  expect tab.is_visible("Tile A1")
}

table Key | chord: Str {
  tab     | "tab"
  untab   | "shift+tab"
  right   | "right"
  down    | "down"
  dry     | "d"
  hint    | "h"
}

// Both of the attics below have these.
table Target | selector: Str {
  top_right  | "#tile-A2"
  lower_left | "#tile-B1"
  pan        | "#pan-2"
}

type Step = press(Key) | click(Target) | focus(Target) | switch_attic

test "whatever moves the focus or the selection, no other tile has the focus" (steps: [Step; 10]) {
  set_time_limit(120s)
  tab = open_tab("/?attic=4")
  tab.click("Attics")
  tab.click("5. The Box Room")
  tab.click(css("#tile-B2"))
  for step in steps {
    match step {
      :press(key) => tab.press(key.chord)
      :click(target) => tab.click(css(target.selector))
      :focus(target) => tab.focus(css(target.selector))
      :switch_attic => if tab.address() == "/?attic=5" { tab.back() } else { tab.forward() }
    }

    selected = tab.texts(css(".paper h2"))[0].replace("Tile ", "")
    expect tab.texts(css(".tile:focus .name")).all(name => name == selected)
    expect tab.texts(css(`.tile:not([tabindex="-1"]) .name`)) == [selected]
  }
}
