import test_tabs { open_blank_tab, open_tab }
import ./reading { notices }

with test_tabs

test "an address that names no attic opens the first" {
  tab = open_tab(each("/", "/?attic=13", "/?attic=hail-1", "/?attic=99999999999999999999"))
  expect tab.is_visible("First Drop")
}

test "such an address gets a notice, until that's dismissed or another attic is opened" {
  tab = open_tab(each("/?attic=tempset-7", "/?attic=13"))
  expect tab.is_visible("First Drop")
  expect notices(tab) == ["The link's attic wasn't found, so another has opened instead."]
  if each(true, false) {
    tab.click("Dismiss")
  } else {
    tab.click("Attics")
    tab.click("2. Off the Beat")
    expect notices(tab).is_empty()
    tab.back()
  }

  expect notices(tab).is_empty()
}

test "a bad link opens the last attic, and doesn't hide that its work is spoiled" {
  tab = open_tab("/?attic=7")
  tab.store(:local, "sheet/7", "not json")
  tab.visit("/?attic=13")
  expect tab.is_visible("The Apple Loft") and notices(tab).size == 2
}

test "a good link gets no notice, and nor does an address with no attic in it" {
  expect notices(open_tab(each("/?attic=tempest-7", "/", "/?attic=", "/?from=ann"))).is_empty()
}

test "the page's opening has its notices first, and only the attic's own comes back" {
  tab = open_tab("/?attic=4")
  for key in ["sheet/4", "progress"] { tab.store(:local, key, "not json") }
  tab.visit("/?attic=13")
  expect tab.is_visible("Splash")
  expect notices(tab) == [
    "The link's attic wasn't found, so another has opened instead.",
    "Some saved work couldn't be read, so marks or lamps may be missing.",
    "This attic's saved work couldn't be read, so it has opened blank.",
  ]
  tab.click("Attics")
  tab.click("5. The Box Room")
  expect notices(tab).is_empty()
  tab.back()
  expect notices(tab) == [unreadable]
}

test "later damage gets its own notice, even beside that of a total loss" {
  tab = open_blank_tab()
  tab.store(:local, "progress", "not json")
  tab.visit("/?attic=4")
  tab.store(:local, "sheet/4", "not json")
  expect notices(tab) == [total_loss, unreadable]
}
