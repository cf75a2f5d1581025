test "each weather makes the attic that it promises" (weather: Weather, seed: u32) {
  set_time_limit(120s)
  puzzle = weather.puzzle(seed)
  expect puzzle.answer.grid == Grid { rows: weather.side, columns: weather.side }
  expect puzzle.answer.leak_count() == weather.leaks
  expect puzzle.rounds >= weather.fewest_rounds
}

// Links and saved work name an attic by its seed, so a change here would break them.
test "a seed always gives the same attic" {
  expect Weather.all.map(weather => weather.puzzle(1).answer.code()) == [
    "3@1 - 3@3 / - 4@4 - / - - 4@3",
    "- 4@4 2@2 / 2@1 - 6@2 / 6@1 3@3 -",
    "- 6@4 - 6@5 / 6@2 - 4@2 2@2 / - 6@3 - 6@1 / 4@3 - - 3@3",
    "6@5 6@2 3@3 4@3 / 6@6 6@5 4@4 - / 3@3 - - 6@1 / 4@2 2@1 3@2 -",
  ]
  expect Weather.drizzle.puzzle(2).answer != Weather.drizzle.puzzle(1).answer
}
