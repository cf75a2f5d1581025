import test_tabs { css, open_blank_tab, open_tab, role, wait }
import ./listening { FakeSpeaker, beats_played }
import ./reading { agree, mark, marks, solve }
import ./speaker { Speaker }

with test_tabs, Speaker = FakeSpeaker {}

test "the whole tour can be played through, and leads on to fresh weather" {
  set_time_limit(120s)
  tab = open_tab("/")
  for stop in tour.stops {
    expect tab.texts(css(".gable h2")) == [stop.title]
    solve(tab, stop.answer)
    tab.click("Next attic")
  }

  expect tab.address().starts_with("/?attic=downpour-")
  tab.click("Attics")
  expect tab.count(css(".lit")) == 12
}

test "only a solved attic's lamp is lit, and starting over leaves it on" {
  tab = open_tab("/?attic=1")
  mark(tab, "A1", "2@1")
  tab.visit("/?attic=2")
  solve(tab, tour.stops[1].answer)
  tab.click("Start over")
  agree(tab)
  tab.click("Attics")
  expect tab.texts(css(".lit text")) == ["2"]
}

test "going back to a smaller attic leaves the sound, the selection and the history behind" {
  tab = open_tab("/")
  tab.click("Attics")
  tab.click("12. Cloudburst")
  mark(tab, "D4", "2@1")
  tab.click("Rule out")
  tab.click("Play row D")
  tab.back()
  wait(2s)
  expect beats_played().size == 1
  expect tab.is_visible("Tile A1") and tab.is_disabled("Undo") and not tab.is_checked("Rule out")
  expect marks(tab) == ["unknown", "unknown", "unknown", "unknown"]
}

test "the page opens where it was left, and another tab doesn't move it" {
  _ = open_tab("/?attic=7")
  tab = open_tab("/")
  _ = open_tab("/?attic=2")
  expect tab.address() == "/?attic=7" and tab.is_visible("The Apple Loft")
}

test "a fresh attic's address brings a friend to the same one" {
  tab = open_tab("/")
  tab.click("Attics")
  expect tab.texts(css(".weathers small"))
    == ["3 × 3, 4 leaks", "3 × 3, 6 leaks", "4 × 4, 9 leaks", "4 × 4, 12 leaks"]
  tab.click(role(:button, "Drizzle"))
  level = Level.from_id(tab.address().replace("/?attic=", "")) else panic("no level")
  friend = open_tab(tab.address(), browser: "friend")
  solve(friend, level.puzzle().answer)
  friend.click("Next attic")
  expect friend.address().starts_with("/?attic=drizzle-") and friend.address() != tab.address()
}

test "today's shower goes by the player's own date" {
  (zone, date) = each(("Asia/Tokyo", "20270301"), ("Pacific/Honolulu", "20270228"))
  tab = open_blank_tab()
  tab.set_time_zone(zone)
  tab.visit("/")
  tab.click("Attics")
  tab.click("Today's shower")
  expect tab.address() == "/?attic=shower-{date}"
}
