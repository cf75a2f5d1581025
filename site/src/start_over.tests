import test_tabs { css, open_tab }
import ./listening { FakeSpeaker }
import ./reading { agree, mark, marks }
import ./speaker { Speaker }

with test_tabs, Speaker = FakeSpeaker {}

test "Start over asks first, unless nothing is written" {
  tab = open_tab("/?attic=4")
  mark(tab, "A1", "-")
  tab.click("Start over")
  expect tab.texts(css("dialog button")).sorted() == ["Keep my work", "Start over"]
  expect tab.is_focused("Keep my work")
  tab.press("3")
  tab.press(each("escape", "enter"))
  expect tab.count(css("dialog")) == 0 and marks(tab)[0] == "dry"
  tab.click("Start over")
  agree(tab)
  expect marks(tab)[0] == "unknown"
  tab.click("Start over")
  expect tab.count(css("dialog")) == 0
  tab.click("Undo")
  expect marks(tab)[0] == "dry"
}

test "no shortcut gets past the question, even after a click on its words or beside it" {
  tab = open_tab("/?attic=4")
  mark(tab, "A1", "-")
  tab.click("Start over")
  tab.point_at(css("dialog"), each(30.0, -100.0), 30.0)
  tab.pointer_down()
  tab.pointer_up()
  for key in "ctrl+z 3 right d h escape".words() { tab.press(key) }
  expect marks(tab) == ["dry", "unknown", "unknown", "unknown"] and tab.is_visible("Tile A1")
}

test "the question goes when another attic opens, and nothing is cleared" {
  tab = open_tab("/?attic=4")
  mark(tab, "A1", "-")
  tab.click("Attics")
  tab.click("5. The Box Room")
  mark(tab, "A1", "-")
  tab.click("Start over")
  expect tab.is_visible("Clear your work on The Box Room?")
  tab.back()
  expect tab.is_visible("Splash") and tab.count(css("dialog")) == 0 and marks(tab)[0] == "dry"
  tab.forward()
  expect tab.count(css("dialog")) == 0 and marks(tab)[0] == "dry"
}

type Ending = agree | keep | escape | switch_attic

test "Start over clears just the attic that it asked about, and only on a yes" (
  endings: [Ending; 3],
) {
  set_time_limit(120s)
  tab = open_tab("/?attic=3")
  tab.click("Attics")
  tab.click("4. Splash")
  var is_dry = [false, false], at = 1
  for ending in endings {
    if not is_dry[at] { tab.press("d") }
    tab.click("Start over")
    is_dry[at] = ending != :agree
    match ending {
      :agree => agree(tab)
      :keep => tab.click("Keep my work")
      :escape => tab.press("escape")
      :switch_attic => {}
    }

    // This looks at both attics, and ends in the other one.
    for _ in 0..3 {
      if at == 1 { tab.back() } else { tab.forward() }
      at = 1 - at
      expect tab.count(css("dialog")) == 0
      expect (tab.name_of(css("#tile-A1")) == "A1: dry") == is_dry[at]
    }
  }
}
