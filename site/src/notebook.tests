import test_tabs { css, open_tab, role }
import ./listening { FakeSpeaker }
import ./reading { agree, mark, marks, matched_pans }
import ./speaker { Speaker }

with test_tabs, Speaker = FakeSpeaker {}

test "a mark is drawn on its tile, and ticks the pans that it explains" {
  // The answer is "3@1 4@1 / - 6@3".
  tab = open_tab("/?attic=4")
  expect matched_pans(tab) == ""
  mark(tab, "A1", "3@1")
  mark(tab, "B1", "-")
  expect marks(tab) == ["every 3 from beat 1", "unknown", "dry", "unknown"]
  expect tab.attribute(css("#tile-A1 polygon"), "points") == "0,-37 37,0 0,37 -37,0"
  expect tab.texts(css("#tile-A1 text")) == ["every 3", "from 1"]
  expect matched_pans(tab) == "1"
  mark(tab, "B2", "6@3")
  expect matched_pans(tab) == "B1"
  tab.click("Erase this tile")
  expect matched_pans(tab) == "1"
}

test "a rhythm is ruled out by the switch or a right click, for that tile alone" {
  tab = open_tab("/?attic=4")
  tab.right_click("dry")
  tab.click("Rule out")
  tab.click("every 4 from beat 3")
  expect tab.texts(css(".ruled-out")) == ["dry", "3"]
  expect marks(tab)[0] == "unknown"
  expect tab.texts(css("#tile-A1 .left")) == ["14 left"]
  tab.click(css("#tile-A2"))
  expect tab.count(css(".ruled-out")) == 0
}

test "each attic keeps its own marks, even with two tabs at work" {
  (first, second) = (open_tab("/?attic=4"), open_tab("/?attic=3"))
  mark(first, "A1", "2@1")
  mark(second, "B2", "6@6")
  mark(first, "A2", "-")
  second.reload()
  expect marks(second) == ["unknown", "unknown", "unknown", "every 6 from beat 6"]
  second.visit("/?attic=4")
  expect marks(second) == ["every 2 from beat 1", "dry", "unknown", "unknown"]
}

test "saved work that can't be read leaves a blank sheet" {
  tab = open_tab("/?attic=4")
  tab.store(:local, "progress", "not json")
  tab.reload()
  mark(tab, "A1", "-")
  expect marks(tab) == ["dry", "unknown", "unknown", "unknown"]
}

test "marks and starting over can be undone and redone" {
  tab = open_tab("/?attic=4")
  tab.click("Start over")
  expect tab.is_disabled("Undo") and tab.is_disabled("Redo")
  mark(tab, "A1", "-")
  mark(tab, "B2", "-")
  tab.double_click("Start over")
  agree(tab)
  expect marks(tab) == ["unknown", "unknown", "unknown", "unknown"]
  tab.click("Undo")
  tab.click("Undo")
  expect marks(tab) == ["dry", "unknown", "unknown", "unknown"]
  tab.click("Redo")
  tab.reload()
  expect marks(tab) == ["dry", "unknown", "unknown", "dry"]
}

test "Undo can't erase another tab's work" {
  (first, second) = (open_tab("/?attic=4"), open_tab("/?attic=4"))
  mark(first, "A1", "-")
  mark(second, "A2", "-")
  expect marks(first) == ["dry", "dry", "unknown", "unknown"]
  expect first.is_disabled("Undo") and second.is_enabled("Undo")
}

test "Start over can still be undone after another tab has worked on a different attic" {
  (first, second) = (open_tab("/?attic=4"), open_tab("/?attic=3"))
  mark(first, "A1", "-")
  first.click("Start over")
  agree(first)
  mark(second, "A2", "-")
  expect first.is_enabled("Undo")
  first.click("Undo")
  expect marks(first) == ["dry", "unknown", "unknown", "unknown"]
  expect marks(second) == ["unknown", "dry", "unknown", "unknown"]
}

test "an attic can still be solved when nothing can be saved" {
  tab = open_tab("/?attic=2")
  tab.set_storage_full(true)
  mark(tab, "A2", "3@2")
  mark(tab, "B1", "6@4")
  expect tab.is_visible("Every leak is found.")
}

test "Start over asks first, unless nothing is written" {
  tab = open_tab("/?attic=4")
  mark(tab, "A1", "-")
  tab.click("Start over")
  expect tab.texts(css("dialog button")).sorted() == ["Keep my work", "Start over"]
  expect tab.is_focused("Keep my work")
  tab.press("3")
  tab.press(each("escape", "enter"))
  expect tab.count(css("dialog")) == 0 and marks(tab)[0] == "dry"
  tab.click("Start over")
  agree(tab)
  expect marks(tab)[0] == "unknown"
  tab.click("Start over")
  expect tab.count(css("dialog")) == 0
  tab.click("Undo")
  expect marks(tab)[0] == "dry"
}

test "no shortcut gets past the question, even after a click on its words or beside it" {
  tab = open_tab("/?attic=4")
  mark(tab, "A1", "-")
  tab.click("Start over")
  tab.point_at(css("dialog"), each(30.0, -100.0), 30.0)
  tab.pointer_down()
  tab.pointer_up()
  for key in "ctrl+z 3 right d h escape".words() { tab.press(key) }
  expect marks(tab) == ["dry", "unknown", "unknown", "unknown"] and tab.is_visible("Tile A1")
}

test "the question goes when another attic opens, and nothing is cleared" {
  tab = open_tab("/?attic=4")
  mark(tab, "A1", "-")
  tab.click("Attics")
  tab.click("5. The Box Room")
  mark(tab, "A1", "-")
  tab.click("Start over")
  expect tab.is_visible("Clear your work on The Box Room?")
  tab.back()
  expect tab.is_visible("Splash") and tab.count(css("dialog")) == 0 and marks(tab)[0] == "dry"
  tab.forward()
  expect tab.count(css("dialog")) == 0 and marks(tab)[0] == "dry"
}

type Ending = agree | keep | escape | switch_attic

test "Start over clears just the attic that it asked about, and only on a yes" (
  endings: [Ending; 3],
) {
  set_time_limit(120s)
  tab = open_tab("/?attic=3")
  tab.click("Attics")
  tab.click("4. Splash")
  var is_dry = [false, false], at = 1
  for ending in endings {
    if not is_dry[at] { tab.press("d") }
    tab.click("Start over")
    is_dry[at] = ending != :agree
    match ending {
      :agree => agree(tab)
      :keep => tab.click("Keep my work")
      :escape => tab.press("escape")
      :switch_attic => {}
    }

    // This looks at both attics, and ends in the other one.
    for _ in 0..3 {
      if at == 1 { tab.back() } else { tab.forward() }
      at = 1 - at
      expect tab.count(css("dialog")) == 0
      expect (tab.name_of(css("#tile-A1")) == "A1: dry") == is_dry[at]
    }
  }
}
