// Reads the one record in which earlier versions of the page saved every attic.
import json { Json }
import ./level { Level }
import ./sheet { Sheet }

// Levels are named here by their ids.
data Progress { sheets: Map<Text, Sheet> = Map(), solved: List<Text> = [] }

Progress is Json

// Damage that can't be put down to particular attics.
pub type Loss = partial | total

// A sheet is none if it's there but can't be read.
pub data OldSave { sheets: Map<Text, Sheet?> = Map(), solved: List<Text> = [], loss: Loss? = none }

pub fn OldSave.parse(text: Str) -> OldSave {
  whole = json.decode_saved<Progress>(text) catch _ { return salvage(text) }
  if not (whole.sheets.keys() + whole.solved).all(id => is_id(id)) { return salvage(text) }
  var save = OldSave { solved: whole.solved }
  for id, sheet in whole.sheets { save.sheets[id] = sheet }
  save
}

// The text may not be JSON any more, so each part is found by its name, and read by itself.
fn salvage(text: Str) -> OldSave {
  var save = OldSave {}, rest = text, are_lamps_whole = false
  while rest.cut_text(`":`) is (before, some(after)) {
    rest = after
    name = before.cut_last('"').1 else continue
    if is_id(name) and save.sheets.get(name) is not some(some(_)) {
      save.sheets[name] = Sheet.from_saved(first_value(after))
    }

    if name == "solved" {
      list = first_value(after)
      for word in list.split('"') {
        if is_id(word) { save.solved.push(word) }
      }

      are_lamps_whole = json.try_decode<List<Text>>(list) == save.solved
    }
  }

  spoiled_count = save.sheets.count((_, sheet) => sheet is none)
  if spoiled_count == save.sheets.size and save.solved.is_empty() {
    save.loss = :total
  } else if spoiled_count == 0 or not are_lamps_whole {
    // The lamps come last, so without them, whole attics may have been cut off too.
    save.loss = :partial
  }

  save
}

fn is_id(word: Str) -> Bool { Level.from_id(word) is not none }

// The text as far as the bracket that closes its first. No string that was saved holds a bracket.
fn first_value(text: Str) -> Str {
  var depth = 0
  for at, byte in text.bytes {
    if byte is '{' | '[' { depth += 1 }
    if byte is '}' | ']' {
      depth -= 1
      if depth <= 0 { return text[..at + 1] }
    }
  }

  text
}
