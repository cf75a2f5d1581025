test "an id names its level" (level: Level) { expect Level.from_id(level.id()) == level }

expect Level.from_id("4")?.title() == "Splash"
expect Level.from_id("shower-41") == Level.fresh(:shower, 41)

expect Level.from_id(
  each("", "0", "13", "-1", "hail-3", "shower-", "shower--1", "shower-4294967296")
) is none

fn has_crowded_beat(index: StopIndex) -> Bool {
  answer = Level.tour(index).puzzle().answer
  answer.grid.lines().any(line => answer.strip(line).has(:crowded))
}

test "the tour's lessons are true of its attics" {
  expect tour.stops.map(stop => stop.puzzle().answer.leak_count())
    == [1, 2, 3, 3, 4, 5, 6, 9, 7, 9, 9, 11]
  expect not has_crowded_beat(each(0, 1, 2))
  expect has_crowded_beat(3)
}
