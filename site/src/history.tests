import test_tabs { BrowserTab, open_tab }
import ./listening { FakeSpeaker }
import ./other_tab { mark_elsewhere, saved_sheet }
import ./reading { agree, mark, marks }
import ./speaker { Speaker }

with test_tabs, Speaker = FakeSpeaker {}

test "a mark doesn't erase one that this tab never heard of" {
  tab = open_tab("/?attic=4")
  mark_elsewhere(tab, "4", 2, "-", is_heard: false)
  mark(tab, "A1", "3@1")
  tab.reload()
  expect marks(tab) == ["every 3 from beat 1", "unknown", "dry", "unknown"]
}

test "an Undo that would erase such a mark shows it instead" {
  tab = open_tab("/?attic=4")
  mark(tab, "A1", "3@1")
  mark_elsewhere(tab, "4", 2, "-", is_heard: false)
  tab.click("Undo")
  expect marks(tab) == ["every 3 from beat 1", "unknown", "dry", "unknown"]
  expect tab.is_disabled("Undo") and tab.is_disabled("Redo")
}

table Key | chord: Str {
  left    | "left"
  right   | "right"
  three   | "3"
  dry     | "d"
  erase   | "backspace"
  undo    | "ctrl+z"
  redo    | "ctrl+shift+z"
}

// Those keys keep to row A. The other tab works on the twelfth attic's other rows.
type OtherSpot = Int where 4 <= it < 16

type Step = press(Key) | elsewhere(spot: OtherSpot, is_heard: Bool)

fn take_step(tab: BrowserTab, step: Step) {
  match step {
    :press(key) => tab.press(key.chord)
    :elsewhere(spot, is_heard) => mark_elsewhere(tab, "12", spot, "-", is_heard: is_heard)
  }
}

test "no edit, Undo or Redo changes a tile that another tab has saved" (steps: [Step; 12]) {
  set_time_limit(120s)
  tab = open_tab("/?attic=12")
  var theirs = Sheet()
  for step in steps {
    take_step(tab, step)
    saved = saved_sheet(tab, "12")
    if step is :elsewhere(spot, _) { theirs.toggle_mark(spot, :dry) }
    for spot in 4..16 { expect saved.notes(spot) == theirs.notes(spot) }
  }
}

test "Undo and Redo retrace every step, whatever is saved for another attic" (steps: [Step; 12]) {
  set_time_limit(120s)
  tab = open_tab("/?attic=4")
  var versions: List<Sheet> = [Sheet()], at = 0
  for step in steps {
    take_step(tab, step)
    saved = saved_sheet(tab, "4")
    match step {
      :press(:undo) => at = max(at - 1, 0)
      :press(:redo) => at = min(at + 1, versions.size - 1)
      :press(_) if saved != versions[at] => {
        at += 1
        versions.truncate(at)
        versions.push(saved)
      }
      else => {}
    }

    expect saved == versions[at]
  }
}

test "marks and starting over can be undone and redone" {
  tab = open_tab("/?attic=4")
  tab.click("Start over")
  expect tab.is_disabled("Undo") and tab.is_disabled("Redo")
  mark(tab, "A1", "-")
  mark(tab, "B2", "-")
  tab.double_click("Start over")
  agree(tab)
  expect marks(tab) == ["unknown", "unknown", "unknown", "unknown"]
  tab.click("Undo")
  tab.click("Undo")
  expect marks(tab) == ["dry", "unknown", "unknown", "unknown"]
  tab.click("Redo")
  tab.reload()
  expect marks(tab) == ["dry", "unknown", "unknown", "dry"]
}

test "Undo can't erase another tab's work" {
  (first, second) = (open_tab("/?attic=4"), open_tab("/?attic=4"))
  mark(first, "A1", "-")
  mark(second, "A2", "-")
  expect marks(first) == ["dry", "dry", "unknown", "unknown"]
  expect first.is_disabled("Undo") and second.is_enabled("Undo")
}

test "Start over can still be undone after another tab has worked on a different attic" {
  (first, second) = (open_tab("/?attic=4"), open_tab("/?attic=3"))
  mark(first, "A1", "-")
  first.click("Start over")
  agree(first)
  mark(second, "A2", "-")
  expect first.is_enabled("Undo")
  first.click("Undo")
  expect marks(first) == ["dry", "unknown", "unknown", "unknown"]
  expect marks(second) == ["unknown", "dry", "unknown", "unknown"]
}
