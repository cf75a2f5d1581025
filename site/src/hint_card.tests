import test_tabs { BrowserTab, css, open_tab }
import ./listening { FakeSpeaker }
import ./other_tab { mark_elsewhere, save_elsewhere }
import ./reading { dial, mark, marks, right_click }
import ./sheet { Sheet }
import ./speaker { Speaker }
import ./tour

with test_tabs, Speaker = FakeSpeaker {}

fn words(tab: BrowserTab) -> Text { tab.texts(css(".hint p")).join("") }

fn take_hints(tab: BrowserTab, count: Int) {
  for _ in 0..count {
    tab.click("Hint")
    tab.click(css(".hint button:not(.ghost)"))
  }
}

test "a hint explains a tile, and fills it in only when it's asked to" {
  // The answer is "3@1 4@1 / - 6@3".
  tab = open_tab("/?attic=4")
  tab.double_click("Hint")
  expect tab.is_visible("Tile B1") and marks(tab)[2] == "unknown"
  expect tab.texts(css(".hint p"))
    == ["B1 can't drip in the silences of row B and column 1. Only dry is left for B1."]
  tab.click("Fill in B1 for me")
  expect marks(tab)[2] == "dry" and tab.count(css(".hint")) == 0

  tab.click("Hint")
  right_click(tab, "2@1")
  expect tab.texts(css(".hint p")) == [
    "A2 can't drip in the silences of row A and column 2. That leaves 2 options for A2: dry, or every 4 from beat 1.",
  ]
  tab.click("Hide the hint")
  expect tab.count(css(".hint")) == 0
}

test "a hint about a mistake goes for good once that's mended" {
  tab = open_tab("/?attic=4")
  mark(tab, "B2", "6@2")
  tab.click("Hint")
  expect tab.is_visible("Listen again: B2 isn't every 6 from beat 2.")
  mark(tab, "B2", "6@3")
  mark(tab, "B2", "6@4")
  expect tab.count(css(".hint")) == 0
}

test "a hint says when the right answer has been ruled out" {
  tab = open_tab("/?attic=4")
  tab.right_click("every 3 from beat 1")
  tab.click(css("#tile-B2"))
  tab.click("Hint")
  expect tab.texts(css(".hint p")) == ["Listen again: you've ruled out the right answer for A1."]
}

test "a hint counts the options that are too many to list" {
  // The answer is "4@3 2@2 / - 6@5". Both of A2's pans have drips on the even beats and on beat 11,
  // which leaves room for dry, 2@2, 4@2, 4@4, 6@2, 6@4 and 6@6.
  tab = open_tab("/?attic=3")
  for (name, code) in [("A1", "4@3"), ("B1", "-"), ("B2", "6@5")] { mark(tab, name, code) }
  tab.click("Hint")
  expect tab.has_text(
    css(".hint p"),
    "silences of row A and column 2. That leaves 7 options for A2.",
  )
}

test "a hint doesn't follow the player to another attic" {
  tab = open_tab("/?attic=12")
  mark(tab, "D4", "2@1")
  tab.click("Hint")
  tab.click("Attics")
  tab.click("1. First Drop")
  expect tab.count(css(".hint")) == 0
}

test "a hint fills in its own tile, even after another has been selected" {
  tab = open_tab("/?attic=4")
  tab.click("Hint")
  tab.click(css("#tile-A2"))
  tab.click("Fill in B1 for me")
  expect marks(tab) == ["unknown", "unknown", "dry", "unknown"]
}

test "H brings the hint into a phone's window, though the focus moves to its tile" {
  tab = open_tab("/?attic=4")
  tab.resize(340, 500)
  tab.press_in(css("#tile-A1"), "h")
  card = tab.bounding_box(css(".hint"))
  expect tab.is_focused(css("#tile-B1")) and 0.0 <= card.y <= 501.0 - card.height
}

test "a tile with one option left comes before any other step" {
  tab = open_tab("/?attic=4")
  for key in "s down s up h".words() { tab.press(key) }
  expect words(tab) == "Everything else is crossed off. Only dry is left for B1."
  expect tab.is_visible("Tile B1") and tab.is_visible("Fill in B1 for me")
  tab.click("Undo")
  expect words(tab) == ""
}

const fourth_hints: List<Text> = [
  "B1 can't drip in the silences of row B and column 1. Only dry is left for B1.",
  "A2 can't drip in the silences of row A and column 2. That leaves 2 options for A2: dry, or every 4 from beat 1.",
  "B2 can't drip in the silences of row B and column 2. That leaves 2 options for B2: dry, or every 6 from beat 3.",
  "A1 can't drip in the silences of row A and column 1. That leaves 4 options for A1: dry, or every 3 from beat 1, or every 6 from beat 1, or every 6 from beat 4.",
  "Beat 1 of row A is crowded, and only A1 could join in, so A2 must drip then. Only every 4 from beat 1 is left for A2.",
  "Beat 3 of row B is single, and no other tile there could drip then, so B2 must. Only every 6 from beat 3 is left for B2.",
  "Beat 1 of row A is crowded, and only A2 could join in, so A1 must drip then. That leaves 2 options for A1: every 3 from beat 1, or every 6 from beat 1.",
  "Beat 4 of row A is single, and no other tile there could drip then, so A1 must. Only every 3 from beat 1 is left for A1.",
]

test "eight hints solve the fourth attic, with the strips on or off, and whatever is jotted" {
  tab = open_tab("/?attic=4")
  if each(false, true) {
    tab.click("Written strips")
    tab.click("Your note for beat 1 of row A: blank")
  }

  for expected in fourth_hints {
    tab.click("Hint")
    expect words(tab) == expected
    name = tab.texts(css(".paper h2"))[0].replace("Tile ", "")
    tab.click(
      if expected.contains("Only") { "Fill in {name} for me" } else { "Cross them off for me" }
    )
  }

  expect tab.is_visible("Every leak is found.") and tab.is_visible("Stop")
}

test "a hint goes for good when it no longer follows, and stays while it's worked through" {
  tab = open_tab("/?attic=5")
  take_hints(tab, 6)
  tab.click("Hint")
  expect words(tab)
    == "Beat 2 of row B is single, and no other tile there could drip then, so B1 must. Only every 4 from beat 2 is left for B1."
  for button in ["Undo", "Redo"] {
    tab.click(button)
    expect words(tab) == "" and tab.is_visible(css("#tile-B3 .unknown")) == (button == "Undo")
  }

  take_hints(tab, 1)
  tab.click("Hint")
  right_click(tab, "-")
  expect words(tab).ends_with("for A3: every 3 from beat 1, or every 6 from beat 1.")
  tab.click(css("#tile-B3"))
  tab.click("Cross them off for me")
  expect dial(tab, "A3") == "2 left !..?..!..?.." and dial(tab, "B3") == "7 left ?.?.?.?.?.?."
  expect words(tab) == ""
}

test "a hint goes once its last rhythm is crossed off by hand, and Undo doesn't bring it back" {
  tab = open_tab("/?attic=4")
  take_hints(tab, 6)
  tab.click("Hint")
  right_click(tab, "-")
  expect words(tab) == fourth_hints[6]
  right_click(tab, "6@4")
  expect words(tab) == ""
  tab.click("Undo")
  expect words(tab) == ""
}

test "a hint keeps up with other crossings on its tile, but never offers a wrong answer" {
  tab = open_tab("/?attic=4")
  take_hints(tab, 1)
  tab.click("Hint")
  right_click(tab, "-")
  expect words(tab).ends_with("Only every 4 from beat 1 is left for A2.")
  expect tab.is_visible("Fill in A2 for me")
  tab.click("Undo")
  expect words(tab) == fourth_hints[1]
  right_click(tab, "4@1")
  expect words(tab) == ""
}

test "a hint goes for good once it would leave an option that it didn't at first" {
  tab = open_tab("/?attic=4")
  take_hints(tab, 1)
  tab.click(css("#tile-A2"))
  right_click(tab, "-")
  tab.click("Hint")
  expect words(tab).ends_with("Only every 4 from beat 1 is left for A2.")
  tab.right_click("dry, ruled out")
  expect words(tab) == ""
  tab.click("Undo")
  expect tab.texts(css(".ruled-out")) == ["dry"] and words(tab) == ""
}

test "a hint waits for its one option to be marked, and goes at any mark" {
  tab = open_tab("/?attic=4")
  take_hints(tab, 5)
  tab.click("Hint")
  right_click(tab, "-")

  // Every rhythm of this spacing is crossed off, so the key makes no mark.
  tab.press("4")
  expect words(tab) == fourth_hints[5]
  tab.press(each("6", "d"))
  expect words(tab) == ""
}

test "a hint that has come down to one option stays when all the rest are crossed off" {
  tab = open_tab("/?attic=4")
  take_hints(tab, 1)
  tab.click("Hint")
  right_click(tab, "-")
  tab.press("s")
  expect words(tab).ends_with("Only every 4 from beat 1 is left for A2.")
  if each(false, true) { tab.click("Fill in A2 for me") } else { mark(tab, "A2", "4@1") }
  expect marks(tab)[1] == "every 4 from beat 1" and words(tab) == ""
  tab.click("Undo")
  expect marks(tab)[1] == "unknown" and words(tab) == ""
}

test "a hint that still leaves two options is carried out by using silences" {
  tab = open_tab("/?attic=4")
  take_hints(tab, 1)
  tab.click("Hint")
  expect words(tab) == fourth_hints[1]
  tab.press("s")
  expect words(tab) == ""
}

test "a hint's button doesn't take off a mark that another tab has made" {
  tab = open_tab("/?attic=4")
  tab.click("Hint")
  mark_elsewhere(tab, "4", 2, "-", is_heard: false)
  tab.click("Fill in B1 for me")
  expect marks(tab)[2] == "dry" and words(tab) == ""
}

test "a hint about a beat highlights it on its own line, and the other tile if there's one" {
  tab = open_tab("/?attic=4")
  for key in "s right s down s left h".words() { tab.press(key) }
  if each(false, true) { tab.click("Written strips") }
  expect tab.count(css(".hinted")) == 0
  for key in "d h".words() { tab.press(key) }
  expect words(tab) == fourth_hints[4] and tab.count(css(".hinted")) == 3
  expect tab.count(css("#tile-A1.hinted, #pan-A .hinted, #clue-A > .hinted:nth-child(2)")) == 3
  tab.press("down")
  expect tab.count(css(".hinted")) == 2 and tab.count(css(".strip .hinted")) == 0
  for key in "up 4 h".words() { tab.press(key) }
  expect words(tab) == fourth_hints[5] and tab.count(css(".hinted")) == 2
  expect tab.count(css("#clue-B > .hinted:nth-child(4)")) == 1
  expect tab.attribute(css("#pan-B .hinted"), "cy") == "-14.5"
  tab.click("Hide the hint")
  expect tab.count(css(".hinted")) == 0
}

test "Cloudburst's 37th hint rests on a tile that has no mark yet" {
  answer = tour.stops[11].answer
  var work = Sheet()
  for _ in 0..36 {
    (hint.find(answer, work) else panic("no hint")).carry_out(answer, edit work)
  }

  tab = open_tab("/?attic=12")
  save_elsewhere(tab, "12", work)
  tab.click("Hint")
  expect words(tab)
    == "Beat 3 of column 3 is single, and C3 must drip then, so B3 can't. Only dry is left for B3."
  expect tab.name_of(css(".tile.hinted"))
    == "C3: unknown, 2 left: every 3 from beat 3, or every 6 from beat 3"
  expect tab.name_of(css("#clue-3 .hinted")) == "Beat 3: single"
}
