// Keeps each attic's sheet and lamp in records of their own, so that damage can't spread.
import json
import ./level { Level }
import ./old_save { Loss, OldSave }
import ./sheet { Sheet }

// The old, shared record is never written. It stands in for an attic that has none of its own.
const old_key = "progress"
const sheet_prefix = "sheet/"
const lamp_prefix = "lamp/"
const aside_prefix = "unread/"

// The sheet is none if it can't be read. The lamp is lit for good once the attic has been solved.
pub data Work { sheet: Sheet?, is_lit: Bool }

// What the browser held when this tab last looked, by key.
var stored = read_storage()

// Work that the browser has refused, by its attic's id. It's tried again at each save.
var unsaved = Map<Text, Work>()

pub var has_failed = false

live old_text: Text? = @stored.get(old_key)
live earlier = @old_text.map(text => OldSave.parse(text)) else OldSave {}

// The shared record's loss is news until the next save, which keeps its text aside.
pub live loss: Loss? = if @earlier.loss is none or @stored.has(aside_key(old_key)) {
  none
} else if @stored.any((key, _) => key.starts_with(sheet_prefix)) {
  Loss.partial
} else {
  @earlier.loss
}

pub fn work(level: Level) -> Work {
  @unsaved.get(level.id()) else read_work(@stored, @earlier, level.id())
}

fn read_work(texts: Map<Text, Text>, fallback: OldSave, id: Str) -> Work {
  is_lit = texts.has("{lamp_prefix}{id}") or fallback.solved.has(id)
  if texts.get("{sheet_prefix}{id}") is some(text) {
    return Work { sheet: Sheet.from_saved(text), is_lit }
  }

  Work { sheet: fallback.sheets.get(id) else some(Sheet()), is_lit }
}

spec fn may_write(id: Str, key: Str) -> Bool {
  key == "{sheet_prefix}{id}" or key == "{lamp_prefix}{id}" or key.starts_with(aside_prefix)
}

// Whatever becomes of the records that one attic may write, another's work and lamp stay the same.
pub proof fn attics_are_kept_apart(
  texts: Map<Text, Text>,
  later: Map<Text, Text>,
  fallback: OldSave,
  id: Str,
  other: Str,
) {
  require other != id
  require every key: Text { may_write(id, key) or later.get(key) == texts.get(key) }
  claim read_work(later, fallback, other) == read_work(texts, fallback, other)
}

pub fn unfinished() -> List<Level> {
  var ids = @earlier.sheets.keys() + @unsaved.keys()
  for key, _ in @stored { ids.push(key.strip_prefix(sheet_prefix) else continue) }
  unfinished_among(Map.of(ids.filter_map(id => Level.from_id(id)), level => (level, work(level))))
}

fn unfinished_among(works: Map<Level, Work>) -> List<Level> {
  claim every level: Level {
    result.has(level)
      == (level is :fresh(_, _)
        and works.get(level) is some(found)
        and not found.is_lit
        and found.sheet is some(sheet)
        and sheet != Sheet())
  }

  claim every at in 1..result.size { result[at - 1].rank() <= result[at].rank() }

  var levels = List<Level>()
  for level, found in works {
    sheet = found.sheet else continue
    if level is :fresh(_, _) and sheet != Sheet() and not found.is_lit { levels.push(level) }
  }

  levels.sorted_by(level => level.rank())
}

fn read_storage() -> Map<Text, Text> {
  var texts = Map<Text, Text>()
  for key in Storage.keys(:local) { texts[key] = Storage.get(:local, key) else continue }
  texts
}

// What another tab has saved for an attic takes the place of what this one couldn't.
pub fn read_again() {
  before = replace(edit @stored, read_storage())
  @unsaved.retain((id, _) => @stored.get("{sheet_prefix}{id}") == before.get("{sheet_prefix}{id}"))
}

pub fn save(level: Level, sheet: Sheet, is_solved: Bool) {
  @unsaved[level.id()] = Work { sheet, is_lit: is_solved or work(level).is_lit }
  for id, waiting in copy @unsaved {
    if write(id, waiting) { _ = @unsaved.swap_remove(id) }
  }

  @has_failed = not @unsaved.is_empty()
}

pub fn forget_failure() { @has_failed = false }

fn write(id: Str, wanted: Work) -> Bool {
  claim before Storage.set(_, written, _) { may_write(id, written) }

  if wanted.is_lit and not put("{lamp_prefix}{id}", "true") { return false }
  key = "{sheet_prefix}{id}"
  is_spoiled = @stored.get(key) is some(text) and Sheet.from_saved(text) is none
  if is_spoiled and not keep_aside(key) { return false }
  if not put(key, json.encode(wanted.sheet)) { return false }

  // The original stays where it is, so this copy needn't fit.
  if @loss is not none { _ = keep_aside(old_key) }
  true
}

fn keep_aside(key: Str) -> Bool { put(aside_key(key), copy @stored[key]) }

// Where to keep a record's text, without replacing another.
fn aside_key(key: Str) -> Text {
  var number = 1
  loop {
    aside = "{aside_prefix}{key}/{number}"
    if not @stored.has(aside) or @stored.get(aside) == @stored.get(key) { return aside }
    number += 1
  }
}

fn put(key: Str, text: Str) -> Bool {
  if not Storage.set(:local, key, text) { return false }
  @stored[key] = text
  true
}
