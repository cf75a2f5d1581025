import ./samples { attic_from, attic_of, sign, written }

test "each row and column mixes its own leaks" {
  attic = attic_of("2@1 3@1 - / 4@2 - 6@6")
  expect attic.grid.lines().map(line => "{line.describe()} {written(attic.strip(line))}") == [
    "row A X.ooo.X.ooo.",
    "row B .o...X...o.o",
    "column 1 ooo.ooo.ooo.",
    "column 2 o..o..o..o..",
    "column 3 .....o.....o",
  ]
  expect attic.leak_count() == 4
  expect attic.grid.name_of(3) == "B1"
}

test "two, three and four drips give the same clue" {
  attic = attic_of("6@1 6@1 - - / 6@1 6@1 6@1 - / 6@1 6@1 6@1 6@1")
  expect written(attic.strip(:row(each(0..3)))) == "X.....X....."
}

test "strips match dropping each drip into its two pans" (grid: Grid, tiles: [Tile; 16]) {
  attic = attic_from(grid, tiles)
  var pans = List.filled(grid.rows + grid.columns, [0; 12])
  for row in 0..grid.rows {
    for column in 0..grid.columns {
      :leak(leak) = tiles[row * grid.columns + column] else continue
      var beat: Int = leak.first
      while beat < 12 {
        pans[row][beat] += 1
        pans[grid.rows + column][beat] += 1
        beat += leak.spacing.beats
      }
    }
  }

  for i, line in grid.lines() {
    expect written(attic.strip(line))
      == pans[i].map(drips => [".", "o", "X", "X", "X"][drips]).join("")
  }
}

fn remains(answer: Attic, guess: Attic, line: Line) -> Text {
  answer.others(guess, line).map(left => sign(left.pulse, flag: left.flag)).join("")
}

test "a crowded beat counts as two drips, of which each marked leak takes one away" {
  (marked, expected) = each(
    ("- - - -", "X..o..X..o.."),
    ("6@1 - - -", "+..o..+..o.."),
    ("6@1 6@1 - -", "?..o..?..o.."),
    ("6@1 6@1 3@1 -", "?.....?....."),
    ("- 3@1 6@1 6@1", "?.....?....."),
    ("6@1 6@1 3@1 4@1", "?...!.?.!..."),
  )

  answer = attic_of("6@1 6@1 3@1 - / - - - 2@1")
  expect remains(answer, attic_of("{marked} / 2@1 - - -"), :row(0)) == expected
}

test "what remains matches lifting each marked drip out of the pan" (
  grid: Grid,
  tiles: [Tile; 16],
  marks: [Tile; 16],
) {
  for i, line in grid.lines() {
    var expected = ""
    for beat in 0..12 {
      var pan = List<Int>(), marked = List<Int>()
      for spot in 0..grid.tile_count() {
        if i != spot / grid.columns and i != grid.rows + spot % grid.columns { continue }
        if tiles[spot].drips_on(beat) { pan.push(spot) }
        if marks[spot].drips_on(beat) { marked.push(spot) }
      }

      was_crowded = pan.size >= 2
      if was_crowded { pan.truncate(2) }
      var ran_out = false
      for _ in marked {
        if pan.pop() is none { ran_out = true }
      }

      signs = if was_crowded { ["?", "+", "X"] } else { [".", "o", "X"] }
      expected.add(if ran_out and not was_crowded { "!" } else { signs[pan.size] })
    }

    expect remains(attic_from(grid, tiles), attic_from(grid, marks), line) == expected
  }
}

test "an attic's code reads back" (grid: Grid, tiles: [Tile; 16]) {
  attic = attic_from(grid, tiles)
  expect Attic.parse(attic.code()) == attic
}

expect Attic.parse(each("", "- -", "- - / -", "- - / - 5@1", "- - - - - / - - - - -")) is none
