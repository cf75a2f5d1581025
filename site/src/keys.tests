import test_tabs { css, open_tab, role }
import ./listening { FakeSpeaker }
import ./reading { marks }
import ./rhythm { Tile, all_tiles }
import ./speaker { Speaker }

with test_tabs, Speaker = FakeSpeaker {}

test "an attic can be solved from the keyboard, and stray keys then leave it solved" {
  // The answer is "- 3@2 / 6@4 -".
  tab = open_tab("/?attic=2")
  for key in "d right 3 3 down left 2 6 6 6 6".words() { tab.press(key) }
  for key in "6 d backspace h".words() { tab.press(key) }
  expect tab.is_visible("Every leak is found.")
  tab.press("ctrl+z")
  expect marks(tab) == ["dry", "every 3 from beat 2", "every 6 from beat 3", "unknown"]
}

test "the arrows stop at the edges, and R and C play the tile's lines" {
  tab = open_tab("/?attic=5")
  for key in "up left right right right down down r".words() { tab.press(key) }
  expect tab.is_focused(css("#tile-B3"))
  expect tab.texts(css(".sounding .name")) == ["B1", "B2", "B3"]
  tab.press("c")
  expect tab.texts(css(".sounding .name")) == ["A3", "B3"]
  tab.press("escape")
  expect tab.count(css(".sounding")) == 0
}

test "a number comes round to beat 1 again, and Backspace erases just one tile" {
  tab = open_tab("/?attic=2")
  for key in "2 2 2 right 4 backspace".words() { tab.press(key) }
  expect marks(tab) == ["every 2 from beat 1", "unknown", "unknown", "unknown"]
}

test "a number key passes over the rhythms that are ruled out, and leaves them crossed off" {
  tab = open_tab("/?attic=4")
  tab.right_click("every 4 from beat 1")
  tab.right_click("every 4 from beat 3")
  for first in [2, 4, 2] {
    tab.press("4")
    expect tab.texts(css(".ruled-out")) == ["1", "3"]
    expect marks(tab)[0] == "every 4 from beat {first}"
  }
}

test "D that's held a little too long still marks the tile dry" {
  tab = open_tab("/?attic=4")
  tab.key_down("d")
  tab.key_repeat("d")
  tab.key_up("d")
  expect marks(tab)[0] == "dry"
}

test "holding a key does what one press does, apart from the arrows, Undo and Redo" {
  set_time_limit(120s)
  command = each(commands)
  key = command.keys.replace("mod", "ctrl")
  (held, tapped) = (open_tab("/?attic=12"), open_tab("/?attic=12", browser: "other"))
  for tab in [held, tapped] {
    for earlier in "right down 6 6 6 6 ctrl+z ctrl+z".words() { tab.press(earlier) }
  }

  parts = key.split('+').list()
  for part in parts { held.key_down(part) }
  held.key_repeat(parts[parts.size - 1])
  tapped.press(key)
  if key is "up" | "down" | "left" | "right" | "ctrl+z" | "ctrl+shift+z" { tapped.press(key) }
  expect held.screen() == tapped.screen()
}

test "Tab passes over the other tiles, and the focus keeps to the selected one" {
  tab = open_tab("/?attic=4")
  tab.click(css("#tile-A1"))
  tab.press("tab")
  expect tab.is_focused("Play row A") and tab.is_visible("Tile A1")
  for _ in 0..30 {
    if not tab.is_focused("every 3 from beat 1") { tab.press("tab") }
  }

  for key in "enter down d".words() { tab.press(key) }
  expect marks(tab) == ["every 3 from beat 1", "unknown", "dry", "unknown"]
  expect tab.is_focused(css("#tile-B1"))
  tab.press("h")
  expect tab.is_visible("Tile A2") and tab.is_focused(css("#tile-A2"))
}

test "with Rule out on, D and a number cross off, each as one step" {
  tab = open_tab("/?attic=4")
  tab.click("every 4 from beat 2")
  tab.right_click("every 4 from beat 1")
  tab.click("Rule out")
  tab.press("d")
  expect marks(tab)[0] == "every 4 from beat 2" and tab.texts(css(".ruled-out")) == ["dry", "1"]
  for (key, left) in [("4", 11), ("4", 15), ("ctrl+z", 11)] {
    tab.press(key)
    expect tab.texts(css("#tile-A1 .left")) == ["{left} left"]
  }

  tab.press("ctrl+z")
  expect marks(tab)[0] == "every 4 from beat 2" and tab.texts(css(".ruled-out")) == ["dry", "1"]
}

fn key_for(tile: Tile) -> Text {
  if tile is :leak(leak) { "{leak.spacing.beats}" } else { "d" }
}

test "with Rule out on, any run of keys only crosses off and restores, on the selected tile" (
  marked: Tile,
  clicked: Tile,
  pressed: [Tile; 4],
) {
  set_time_limit(120s)
  tab = open_tab("/?attic=4")
  for key in "3 down d right".words() { tab.press(key) }
  tab.click(role(:button, marked.describe()))
  tab.click("Rule out")
  tab.click(role(:button, clicked.describe()))
  var crossed: List<Tile> = [clicked], has_mark = marked != clicked
  for key in pressed.map(key_for) {
    tab.press(key)
    named = all_tiles.filter(tile => key_for(tile) == key)
    restores = named.all(tile => crossed.has(tile))
    if restores { crossed.retain(tile => not named.has(tile)) } else { crossed.extend(named) }
    if crossed.has(marked) { has_mark = false }

    mark: Text = if has_mark { marked.describe() } else { "unknown" }
    expect marks(tab) == ["every 3 from beat 1", "unknown", "dry", mark]
    screen = tab.screen()
    for tile in all_tiles {
      expect screen.contains("[{tile.describe()}, ruled out]") == crossed.has(tile)
    }
  }
}
