import test_tabs { css, open_tab }
import ./listening { FakeSpeaker }
import ./reading { mark, marks }
import ./speaker { Speaker }

with test_tabs, Speaker = FakeSpeaker {}

test "a hint explains a tile, and fills it in only when it's asked to" {
  // The answer is "3@1 4@1 / - 6@3".
  tab = open_tab("/?attic=4")
  tab.double_click("Hint")
  expect tab.is_visible("Tile B1") and marks(tab)[2] == "unknown"
  expect tab.texts(css(".hint p"))
    == ["No rhythm fits between the silences of row B and column 1, so B1 is dry."]
  tab.click("Fill in B1 for me")
  expect marks(tab)[2] == "dry" and tab.count(css(".hint")) == 0

  tab.click("Hint")
  tab.right_click(css(".choice.dry"))
  expect tab.texts(css(".hint p")) == [
    "The silences of row A and column 2 leave 2 options for A2: dry, or every 4 from beat 1. Without a drip from A2, beat 1 of row A can't be crowded. Only one option fits.",
  ]
  tab.click("Hide the hint")
  expect tab.count(css(".hint")) == 0
}

test "a hint about a mistake goes for good once that's mended" {
  tab = open_tab("/?attic=4")
  mark(tab, "B2", "6@2")
  tab.click("Hint")
  expect tab.is_visible("Listen again: B2 isn't every 6 from beat 2.")
  mark(tab, "B2", "6@3")
  mark(tab, "B2", "6@4")
  expect tab.count(css(".hint")) == 0
}

test "a hint says when the right answer has been ruled out" {
  tab = open_tab("/?attic=4")
  tab.right_click("every 3 from beat 1")
  tab.click(css("#tile-B2"))
  tab.click("Hint")
  expect tab.texts(css(".hint p")) == ["Listen again: you've ruled out the right answer for A1."]
}

test "a hint counts the options that are too many to list" {
  // The answer is "4@3 2@2 / - 6@5". Both of A2's pans have drips on the even beats and on beat 11,
  // which leaves room for dry, 2@2, 4@2, 4@4, 6@2, 6@4 and 6@6.
  tab = open_tab("/?attic=3")
  for (name, code) in [("A1", "4@3"), ("B1", "-"), ("B2", "6@5")] { mark(tab, name, code) }
  tab.click("Hint")
  expect tab.has_text(css(".hint p"), "The silences of row A and column 2 leave 7 options for A2.")
}

test "a hint doesn't follow the player to another attic" {
  tab = open_tab("/?attic=12")
  mark(tab, "D4", "2@1")
  tab.click("Hint")
  tab.click("Attics")
  tab.click("1. First Drop")
  expect tab.count(css(".hint")) == 0
}

test "a hint fills in its own tile, even after another has been selected" {
  tab = open_tab("/?attic=4")
  tab.click("Hint")
  tab.click(css("#tile-A2"))
  tab.click("Fill in B1 for me")
  expect marks(tab) == ["unknown", "unknown", "dry", "unknown"]
}

test "H brings the hint into a phone's window, though the focus moves to its tile" {
  tab = open_tab("/?attic=4")
  tab.resize(340, 500)
  tab.press_in(css("#tile-A1"), "h")
  card = tab.bounding_box(css(".hint"))
  expect tab.is_focused(css("#tile-B1")) and 0.0 <= card.y <= 501.0 - card.height
}
