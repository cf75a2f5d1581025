import test_tabs { BrowserTab, css, open_blank_tab, open_tab, role, wait }
import ./listening { FakeSpeaker, beats_heard }
import ./reading { agree, mark, marks, solve }
import ./samples { fourth_sheet }
import ./speaker { Speaker }

with test_tabs, Speaker = FakeSpeaker {}

test "the whole tour can be played through, and leads on to fresh weather" {
  set_time_limit(120s)
  tab = open_tab("/")
  for stop in tour.stops {
    expect tab.texts(css(".gable h2")) == [stop.title]
    solve(tab, stop.answer)
    tab.click("Next attic")
  }

  expect tab.address().starts_with("/?attic=downpour-")
  tab.click("Attics")
  expect tab.count(css(".lit")) == 12
}

test "only a solved attic's lamp is lit, and starting over leaves it on" {
  tab = open_tab("/?attic=1")
  mark(tab, "A1", "2@1")
  tab.visit("/?attic=2")
  solve(tab, tour.stops[1].answer)
  tab.click("Start over")
  agree(tab)
  tab.click("Attics")
  expect tab.texts(css(".lit text")) == ["2"]
}

test "going back to a smaller attic leaves the sound, the selection and the history behind" {
  tab = open_tab("/")
  tab.click("Attics")
  tab.click("12. Cloudburst")
  mark(tab, "D4", "2@1")
  tab.click("Rule out")
  tab.click("Play row D")
  wait(100ms)
  tab.back()
  wait(2s)
  expect beats_heard().size == 1
  expect tab.is_visible("Tile A1") and tab.is_disabled("Undo") and not tab.is_checked("Rule out")
  expect marks(tab) == ["unknown", "unknown", "unknown", "unknown"]
}

test "the page opens where it was left, and another tab doesn't move it" {
  _ = open_tab("/?attic=7")
  tab = open_tab("/")
  _ = open_tab("/?attic=2")
  expect tab.address() == "/?attic=7" and tab.is_visible("The Apple Loft")
}

test "a fresh attic's address brings a friend to the same one" {
  tab = open_tab("/")
  tab.click("Attics")
  expect tab.texts(css(".weathers small"))
    == ["3 × 3, 4 leaks", "3 × 3, 6 leaks", "4 × 4, 9 leaks", "4 × 4, 12 leaks"]
  tab.click(role(:button, "Drizzle"))
  level = Level.from_id(tab.address().replace("/?attic=", "")) else panic("no level")
  friend = open_tab(tab.address(), browser: "friend")
  solve(friend, level.puzzle().answer)
  friend.click("Next attic")
  expect friend.address().starts_with("/?attic=drizzle-") and friend.address() != tab.address()
}

test "today's shower goes by the player's own date" {
  (zone, date) = each(("Asia/Tokyo", "20270301"), ("Pacific/Honolulu", "20270228"))
  tab = open_blank_tab()
  tab.set_time_zone(zone)
  tab.visit("/")
  tab.click("Attics")
  tab.click("Today's shower")
  expect tab.address() == "/?attic=shower-{date}"
}

fn open_unfinished(tab: BrowserTab) -> List<Text> {
  tab.click("Attics")
  listed = tab.texts(css(".unfinished button"))
  expect tab.is_visible("Unfinished") == (listed.size > 0)
  listed
}

test "Unfinished lists the fresh attics that have any work, until they're erased or solved" {
  tab = open_tab("/?attic=shower-2")
  expect open_unfinished(tab).is_empty()
  for id in ["tempest-10", "5"] {
    tab.visit("/?attic={id}")
    mark(tab, "A1", "-")
  }

  tab.visit("/?attic=tempest-7")
  tab.right_click("dry")
  tab.visit("/?attic=drizzle-3")
  tab.click("Written strips")
  tab.click("Your note for beat 1 of row A: blank")
  expect open_unfinished(tab) == ["Drizzle No. 3", "Tempest No. 7", "Tempest No. 10"]
  tab.click("Tempest No. 7")
  expect tab.texts(css("#tile-A1 .left")) == ["15 left"]
  tab.click("Erase this tile")
  expect open_unfinished(tab) == ["Drizzle No. 3", "Tempest No. 10"]
  tab.click("Drizzle No. 3")
  solve(tab, Weather.drizzle.puzzle(3).answer)
  if each(true, false) { tab.press("ctrl+z") } else { tab.click("Stop") }
  expect open_unfinished(tab) == ["Tempest No. 10"]
  tab.reload()
  expect open_unfinished(tab) == ["Tempest No. 10"]
}

test "Unfinished has each attic once, whether its work is old, new or not yet saved" {
  old_work = `{"sheets":{"downpour-1":?,"shower-20270301":?,"shower-2":?,"drizzle-4":7},"solved":["shower-2"]}`
  tab = open_tab("/?attic=downpour-1")
  tab.store(:local, "progress", old_work.replace("?", fourth_sheet))
  mark(tab, "B1", "-")
  tab.visit("/?attic=drizzle-9")
  tab.set_storage_full(true)
  mark(tab, "B1", "-")
  expect open_unfinished(tab) == ["Drizzle No. 9", "Shower No. 20270301", "Downpour No. 1"]
}

test "with 200 under Unfinished, every choice can be reached on a narrow phone" {
  set_time_limit(120s)
  tab = open_blank_tab()
  for seed in 4294967096..=4294967295 { tab.store(:local, "sheet/downpour-{seed}", fourth_sheet) }
  tab.resize(320, 568)
  tab.visit("/")
  for choice in ["12. Cloudburst", "Today's shower", "Close", "Downpour No. 4294967295"] {
    expect open_unfinished(tab).size == 200
    expect not tab.overflows_horizontally(css("html, dialog, dialog button"))
    for box in tab.bounding_boxes(css("dialog button")) {
      expect 0.0 <= box.x <= 320.0 - box.width and box.height >= 24.0
    }

    tab.click(choice)
  }

  expect tab.address() == "/?attic=downpour-4294967295"
}
