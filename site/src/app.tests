import test_tabs { BrowserTab, css, open_blank_tab, open_tab }
import ./reading { mark, matched_pans, ring, solve }
import ./tour

with test_tabs

test "each pan shows the mixture of its own line" {
  // The answer is "- 6@3 3@1 / 4@2 - 2@1".
  tab = open_tab("/?attic=5")
  expect tab.texts(css(".gable hgroup")) == ["Attic 5 of 12 The Box Room"]
  expect tab.texts(css(".tile .name")) == ["A1", "A2", "A3", "B1", "B2", "B3"]
  expect ring(tab, "A") == "o.oo..o.oo.."
  expect ring(tab, "B") == "ooo.ooo.ooo."
  expect ring(tab, "1") == ".o...o...o.."
  expect ring(tab, "2") == "..o.....o..."
  expect ring(tab, "3") == "X.ooo.X.ooo."
  expect tab.attribute(css("#pan-A .ring > :nth-child(1)"), "transform") == "translate(0 -29)"
  expect tab.attribute(css("#pan-A .ring > :nth-child(4)"), "transform") == "translate(29 0)"
}

test "the example in README.md runs as it's shown" {
  tab = open_tab("/?attic=4")
  expect ["A", "B", "1", "2"].map(label => ring(tab, label))
    == ["X..oo.o.oo..", "..o.....o...", "o..o..o..o..", "o.o.o...X..."]
  for (name, code, checked) in [("A1", "3@1", "1"), ("B2", "6@3", "B1"), ("A2", "4@1", "AB12")] {
    mark(tab, name, code)
    expect matched_pans(tab) == checked
  }

  expect tab.is_visible("Every leak is found.") and tab.is_visible("Stop")
}

test "the largest attic and its score fit a small phone" {
  set_time_limit(120s)
  tab = open_tab("/?attic=12")
  tab.resize(340, 700)
  expect not tab.overflows_horizontally(css("html, .paper"))
  solve(tab, tour.stops[11].answer)
  expect not tab.overflows_horizontally(css("html, .paper"))
  tab.click("Next attic")
  expect tab.bounding_box(css(".lesson")).y >= 0.0
}

fn open_on_phone(address: Str, width: Int, height: Int) -> BrowserTab {
  tab = open_blank_tab()
  if each(true, false) { tab.add_touch_screen() }
  tab.resize(width, height)
  tab.visit(address)
  tab
}

test "after one scroll, a phone shows every tile, both clue strips and every choice" {
  set_time_limit(120s)
  tab = open_on_phone("/?attic=12", 390, 664)
  if each(false, true) { tab.click("Written strips") }
  if each(false, true) {
    tab.click("Take out my leaks")
    mark(tab, "A1", "3@1")
    tab.scroll_by(css("html"), 0.0, -1000.0)
  }

  tab.scroll_by(css("html"), 0.0, tab.bounding_box(css("#tile-A1")).y - 4.0)
  top = tab.bounding_box(css("#tile-A1")).y
  targets = [
    css("#tile-D4"),
    "every 6 from beat 6",
    css("#tile-A1"),
    "Rule out",
    "dry",
    "Use silences",
  ]
  for target in targets {
    tab.click(target)
    expect tab.bounding_box(css("#tile-A1")).y == top
    boxes = tab.bounding_boxes(css(".tile, .clue, .choice"))
    expect boxes.size == 34 and boxes.all(box => 0.0 <= box.y <= 664.0 - box.height)
  }

  expect tab.bounding_boxes(css(".tile, .choice")).all(box => min(box.width, box.height) >= 36.0)
  expect not tab.overflows_horizontally(css("html, .paper"))
}

test "a narrow phone has room for a hint, for each label, and for a finger on each jot" {
  set_time_limit(120s)
  tab = open_on_phone("/?attic=12", 320, 568)
  tab.click("Written strips")
  if each(false, true) { tab.click("Take out my leaks") }
  tab.click("Hint")
  for width in [320, 369, 390] {
    tab.resize(width, 568)
    expect not tab.overflows_horizontally(css("html, .paper, .hint, .play"))
    jots = tab.bounding_boxes(css("button.cell"))
    expect jots.size == 24 and jots.all(box => box.width >= 22.0)
  }
}

test "clicking about at random breaks nothing" {
  set_time_limit(120s)
  tab = open_tab(each("/?attic=1", "/?attic=9"))
  tab.run_random_steps(80)
}
