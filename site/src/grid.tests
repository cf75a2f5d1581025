test "each line has the tiles that are named for it" {
  grid = Grid { rows: 4, columns: 3 }
  listed = grid.lines().map(line => {
    names = grid.spots_in(line).map(spot => grid.name_of(spot))
    "{line.describe()}: {names.join(" ")}"
  })

  expect listed == [
    "row A: A1 A2 A3",
    "row B: B1 B2 B3",
    "row C: C1 C2 C3",
    "row D: D1 D2 D3",
    "column 1: A1 B1 C1 D1",
    "column 2: A2 B2 C2 D2",
    "column 3: A3 B3 C3 D3",
  ]
}
