import test_tabs { BrowserTab, css, open_blank_tab, open_tab, role }
import ./listening { FakeSpeaker }
import ./other_tab { mark_elsewhere }
import ./reading { agree, mark, marks, notices }
import ./samples { fourth_sheet, old_progress }
import ./speaker { Speaker }

with test_tabs, Speaker = FakeSpeaker {}

const unreadable = "This attic's saved work couldn't be read, so it has opened blank."

type Saver = old_page | this_page

// Attic 1 is solved, and 4 and 5 each have a mark.
fn tab_with_work(saver: Saver) -> BrowserTab {
  tab = open_blank_tab()
  match saver {
    :old_page => tab.store(:local, "progress", old_progress)
    :this_page => for (id, name, code) in [(1, "A2", "4@1"), (4, "A1", "3@1"), (5, "A1", "-")] {
      tab.visit("/?attic={id}")
      mark(tab, name, code)
      if id == 1 { tab.click("Stop") }
    }
  }

  tab
}

fn spoil(tab: BrowserTab, part: Str, spoiled: Str) {
  for key in tab.stored_keys(:local) {
    text = tab.stored(:local, key) else continue
    if text.contains(part) { tab.store(:local, key, text.replace(part, spoiled)) }
  }
}

fn lamps(tab: BrowserTab) -> List<Text> {
  tab.click("Attics")
  lit = tab.texts(css(".lit text"))
  tab.click("Close")
  lit
}

fn is_kept(tab: BrowserTab, part: Str) -> Bool {
  tab.stored_keys(:local).any(key => tab.stored(:local, key)?.contains(part) == true)
}

test "a spoiled attic opens blank and can be saved again, and the others are as they were" {
  tab = tab_with_work(each(Saver.all))
  spoil(tab, "three", "five")
  tab.visit("/?attic=4")
  expect marks(tab) == ["unknown", "unknown", "unknown", "unknown"]
  expect notices(tab) == [unreadable]
  mark(tab, "B1", "-")
  tab.reload()
  expect marks(tab) == ["unknown", "unknown", "dry", "unknown"] and notices(tab).is_empty()
  expect is_kept(tab, fourth_sheet.replace("three", "five"))
  tab.visit("/?attic=5")
  expect marks(tab)[0] == "dry" and notices(tab).is_empty()
  tab.visit("/?attic=1")
  expect notices(tab).is_empty()
  expect tab.is_visible("Every leak is found.") and lamps(tab) == ["1"]
}

type Place = Int where 0 <= it <= fourth_sheet.size

table Scrap | text: Str {
  nothing   | ""
  word      | "five"
  quote     | `"`
  comma     | ","
  opening   | `{`
  closing   | `}`
  bracket   | "]"
}

test "no damage to one attic's saved work reaches another's work or lamp" (
  saver: Saver,
  from: Place,
  to: Place,
  scraps: [Scrap; 3],
) {
  set_time_limit(120s)
  tab = tab_with_work(saver)
  junk = scraps.map(scrap => scrap.text).join("")
  spoil(tab, fourth_sheet, "{fourth_sheet[..from]}{junk}{fourth_sheet[to..]}")
  tab.visit("/?attic=4")
  mark(tab, "B2", "2@1")
  tab.visit("/?attic=5")
  expect marks(tab) == ["dry", "unknown", "unknown", "unknown", "unknown", "unknown"]
  tab.visit("/?attic=1")
  expect tab.is_visible("Every leak is found.") and lamps(tab) == ["1"]
}

test "work from the shared record carries over, and doesn't come back once it's cleared" {
  tab = tab_with_work(:old_page)
  tab.visit("/?attic=5")
  expect marks(tab)[0] == "dry" and tab.count(role(:alert)) == 0
  tab.click("Start over")
  agree(tab)
  tab.reload()
  expect marks(tab)[0] == "unknown"
  tab.visit("/?attic=4")
  expect marks(tab)[0] == "every 3 from beat 1" and tab.count(role(:alert)) == 0
  tab.visit("/?attic=1")
  expect tab.is_visible("Every leak is found.") and lamps(tab) == ["1"]
}

test "an attic that's spoiled twice keeps its lamp, and both texts are kept aside" {
  tab = tab_with_work(:this_page)
  spoil(tab, "four", "first damage")
  tab.visit("/?attic=1")
  mark(tab, "A1", "6@1")
  spoil(tab, "six", "second damage")
  mark(tab, "B1", "-")
  expect is_kept(tab, "first damage") and is_kept(tab, "second damage") and lamps(tab) == ["1"]
}

test "the page says when a save is refused, and the next one makes up for it" {
  tab = open_tab("/?attic=1")
  tab.set_storage_full(true)
  mark(tab, "A2", "4@1")
  expect notices(tab) == ["Your changes couldn't be saved on this device."]
  if each(true, false) {
    tab.click("Dismiss")
    expect tab.count(role(:alert)) == 0
  }

  tab.set_storage_full(false)
  tab.click("Next attic")
  mark(tab, "A1", "-")
  expect tab.count(role(:alert)) == 0
  tab.visit("/?attic=1")
  expect tab.is_visible("Every leak is found.") and lamps(tab) == ["1"]
}

test "a save that was refused isn't made later over another tab's work" {
  tab = open_tab("/?attic=4")
  tab.set_storage_full(true)
  mark(tab, "B1", "-")
  tab.click("Attics")
  tab.click("5. The Box Room")
  expect tab.count(role(:alert)) == 1
  tab.set_storage_full(false)
  mark_elsewhere(tab, "4", 0, "3@1", is_heard: each(true, false))
  mark(tab, "A1", "-")
  expect tab.stored(:local, "sheet/4") == fourth_sheet
}

test "a spoiled attic's notice keeps to that attic, and can be dismissed" {
  tab = tab_with_work(each(Saver.all))
  tab.visit("/?attic=4")
  spoil(tab, "three", "five")
  expect notices(tab) == [unreadable]
  tab.click("Attics")
  tab.click("5. The Box Room")
  expect notices(tab).is_empty()
  tab.back()
  expect notices(tab) == [unreadable]
  tab.click("Dismiss")
  expect notices(tab).is_empty()
}

test "if none of the work can be read, the page says so as it opens, until there's a new save" {
  text = each("not json", `{"sheets":{"4":7},"solved":[]}`)
  tab = open_blank_tab()
  tab.store(:local, "progress", text)
  tab.visit("/?attic=4")
  expect notices(tab) == ["Your saved work couldn't be read at all, so none of it is here."]
  tab.click("Attics")
  tab.click("5. The Box Room")
  expect notices(tab).is_empty()
  mark(tab, "A1", "-")
  tab.reload()
  expect marks(tab)[0] == "dry" and notices(tab).is_empty() and is_kept(tab, text)
}

test "a shared record that's been cut short keeps what's left, and says that some is lost" {
  tab = open_blank_tab()
  tab.store(:local, "progress", old_progress.cut_text(`"5"`).0)
  tab.visit("/?attic=4")
  expect marks(tab)[0] == "every 3 from beat 1"
  expect notices(tab) == ["Some saved work couldn't be read, so marks or lamps may be missing."]
}

test "each attic keeps its own marks, even with two tabs at work" {
  (first, second) = (open_tab("/?attic=4"), open_tab("/?attic=3"))
  mark(first, "A1", "2@1")
  mark(second, "B2", "6@6")
  mark(first, "A2", "-")
  second.reload()
  expect marks(second) == ["unknown", "unknown", "unknown", "every 6 from beat 6"]
  second.visit("/?attic=4")
  expect marks(second) == ["every 2 from beat 1", "dry", "unknown", "unknown"]
}

test "saved work that can't be read leaves a blank sheet" {
  tab = open_tab("/?attic=4")
  tab.store(:local, "progress", "not json")
  tab.reload()
  mark(tab, "A1", "-")
  expect marks(tab) == ["dry", "unknown", "unknown", "unknown"]
}

test "an attic can still be solved when nothing can be saved" {
  tab = open_tab("/?attic=2")
  tab.set_storage_full(true)
  mark(tab, "A2", "3@2")
  mark(tab, "B1", "6@4")
  expect tab.is_visible("Every leak is found.")
}
