import ./samples { fourth_sheet, old_progress, tile_of }
import ./rhythm { Tile }

test "a whole record is read as it was saved" (work: List<(Level, Sheet)>, solved: List<Level>) {
  sheets = Map.of(work, ((level, sheet)) => (level.id(), sheet))
  ids = solved.map(level => level.id())
  save = OldSave.parse(json.encode(Progress { sheets, solved: ids }))
  expect save.sheets.size == sheets.size and save.solved == ids and save.loss is none
  for id, sheet in sheets { expect save.sheets[id] == sheet }
}

test "a spoiled word loses just its own attic, even if it's a field's name or isn't JSON" {
  (word, spoiled) = each(
    ("three", "five"),
    ("mark", "mrak"),
    ("mark", "1"),
    ("mark", "5"),
    (":0", ":3"),
    (":0", ":zero"),
  )
  save = OldSave.parse(old_progress.replace(fourth_sheet, fourth_sheet.replace(word, spoiled)))
  expect save.sheets["1"]?.notes(1).mark == tile_of("4@1")
  expect save.sheets["4"] is none
  expect save.sheets["5"]?.notes(0).mark == Tile.dry
  expect save.solved == ["1"] and save.loss is none
}

test "a record that's cut short anywhere says that something is lost" {
  expect OldSave.parse(old_progress[..each(0..old_progress.size)]).loss is not none
}

test "a spoiled name or lamp is a partial loss, which leaves the other attics and lamps" {
  (word, spoiled) = each((`"5"`, `"five"`), (`["1"]`, `[two,"1"]`), (`["1"]`, `["1","two"]`))
  save = OldSave.parse(old_progress.replace(word, spoiled))
  expect save.sheets["4"]?.notes(0).mark == tile_of("3@1")
  expect save.solved == ["1"] and save.loss == :partial
}

expect OldSave.parse(each("", "not json", "[]", `{"sheets":{"4":7},"solved":[]}`)).loss == :total
