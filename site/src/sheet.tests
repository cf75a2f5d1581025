import ./samples { tile_of }

const small = Grid { rows: 2, columns: 2 }

test "a mark replaces the last, and choosing it again takes it off" {
  var sheet = Sheet()
  sheet.toggle_mark(1, tile_of("2@1"))
  sheet.toggle_mark(1, tile_of("4@2"))
  expect sheet.guess(small).code() == "- 4@2 / - -"
  sheet.toggle_mark(1, tile_of("4@2"))
  expect sheet == Sheet()
}

test "the later of a mark and a ruling out wins, and other notes stay" {
  var sheet = Sheet()
  sheet.toggle_mark(0, tile_of("3@1"))
  sheet.toggle_ruled_out(0, :dry)
  expect sheet.notes(0) == TileNotes { mark: tile_of("3@1"), ruled_out: [:dry] }
  sheet.toggle_ruled_out(0, tile_of("3@1"))
  expect sheet.notes(0) == TileNotes { mark: none, ruled_out: [:dry, tile_of("3@1")] }
  sheet.toggle_mark(0, :dry)
  expect sheet.notes(0) == TileNotes { mark: Tile.dry, ruled_out: [tile_of("3@1")] }
  sheet.toggle_ruled_out(0, tile_of("3@1"))
  expect sheet.notes(0) == TileNotes { mark: Tile.dry }
  sheet.erase(0)
  expect sheet == Sheet()
}

test "a spacing with one rhythm left stays on it, and one with none changes nothing" {
  var sheet = Sheet()
  for code in "2@1 2@2 3@1 3@3".words() { sheet.toggle_ruled_out(0, tile_of(code)) }
  for spacing in [Spacing.three, Spacing.three, Spacing.two] {
    sheet.mark_next_leak(0, spacing)
    expect sheet.notes(0).mark == tile_of("3@2")
  }
}

test "a sheet reads back as it was saved" (sheet: Sheet) {
  expect json.try_decode<Sheet>(json.encode(sheet)) == sheet
}
