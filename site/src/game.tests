import test_tabs { BrowserTab, open_tab }
import ./listening { FakeSpeaker }
import ./reading { mark, marks }
import ./speaker { Speaker }

with test_tabs, Speaker = FakeSpeaker {}

fn stored(tab: BrowserTab) -> Progress {
  text = tab.stored(:local, "progress") else return Progress {}
  json.try_decode<Progress>(text) else panic("the saved work can't be read")
}

// Saves as another tab would. A tab that's frozen, or in the back/forward cache, doesn't hear it.
fn mark_dry_elsewhere(tab: BrowserTab, id: Str, spot: Spot, is_heard: Bool) {
  var work = stored(tab)
  work.sheets.get_or_insert(id, Sheet()).toggle_mark(spot, :dry)
  tab.store(:local, "progress", json.encode(work), is_heard: is_heard)
}

test "a mark doesn't erase one that this tab never heard of" {
  tab = open_tab("/?attic=4")
  mark_dry_elsewhere(tab, "4", 2, is_heard: false)
  mark(tab, "A1", "3@1")
  tab.reload()
  expect marks(tab) == ["every 3 from beat 1", "unknown", "dry", "unknown"]
}
