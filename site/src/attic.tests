import ./samples { attic_from, attic_of, written }

test "each row and column mixes its own leaks" {
  attic = attic_of("2@1 3@1 - / 4@2 - 6@6")
  expect attic.grid.lines().map(line => "{line.describe()} {written(attic.strip(line))}") == [
    "row A X.ooo.X.ooo.",
    "row B .o...X...o.o",
    "column 1 ooo.ooo.ooo.",
    "column 2 o..o..o..o..",
    "column 3 .....o.....o",
  ]
  expect attic.leak_count() == 4
  expect attic.grid.name_of(3) == "B1"
}

test "two, three and four drips give the same clue" {
  attic = attic_of("6@1 6@1 - - / 6@1 6@1 6@1 - / 6@1 6@1 6@1 6@1")
  expect written(attic.strip(:row(each(0..3)))) == "X.....X....."
}

test "strips match dropping each drip into its two pans" (grid: Grid, tiles: [Tile; 16]) {
  attic = attic_from(grid, tiles)
  var pans = List.filled(grid.rows + grid.columns, [0; 12])
  for row in 0..grid.rows {
    for column in 0..grid.columns {
      :leak(leak) = tiles[row * grid.columns + column] else continue
      var beat: Int = leak.first
      while beat < 12 {
        pans[row][beat] += 1
        pans[grid.rows + column][beat] += 1
        beat += leak.spacing.beats
      }
    }
  }

  for i, line in grid.lines() {
    expect written(attic.strip(line))
      == pans[i].map(drips => [".", "o", "X", "X", "X"][drips]).join("")
  }
}

test "an attic's code reads back" (grid: Grid, tiles: [Tile; 16]) {
  attic = attic_from(grid, tiles)
  expect Attic.parse(attic.code()) == attic
}

expect Attic.parse(each("", "- -", "- - / -", "- - / - 5@1", "- - - - - / - - - - -")) is none
