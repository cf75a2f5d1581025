// Helpers that read and write an attic's saved sheet, as another tab would.
import json
import test_tabs { BrowserTab }
import ./grid { Spot }
import ./samples { tile_of }
import ./sheet { Sheet }

pub fn saved_sheet(tab: BrowserTab, id: Str) -> Sheet {
  text = tab.stored(:local, "sheet/{id}") else return Sheet()
  json.try_decode<Sheet>(text) else panic("the saved work can't be read")
}

// A tab that's frozen, or in the back/forward cache, doesn't hear of it.
pub fn save_elsewhere(tab: BrowserTab, id: Str, work: Sheet, is_heard: Bool = true) {
  tab.store(:local, "sheet/{id}", json.encode(work), is_heard: is_heard)
}

pub fn mark_elsewhere(tab: BrowserTab, id: Str, spot: Spot, code: Str, is_heard: Bool = true) {
  var work = saved_sheet(tab, id)
  work.toggle_mark(spot, tile_of(code))
  save_elsewhere(tab, id, work, is_heard: is_heard)
}
