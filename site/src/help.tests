import test_tabs { css, open_tab }
import ./reading { marks, strip }

with test_tabs

test "the help's example adds up, and keys don't reach the attic behind it" {
  tab = open_tab("/")
  tab.click("How to play")
  expect strip(tab, "first-leak") == "o..o..o..o.."
  expect strip(tab, "second-leak") == "..o...o...o."
  expect strip(tab, "mixture") == "o.oo..X..oo."
  expect tab.count(css(".dial-key .must")) == 2 and tab.count(css(".dial-key .may")) == 2
  tab.press("2")
  tab.press("escape")
  expect marks(tab)[0] == "unknown"
}

test "How to play explains the switch" {
  tab = open_tab("/")
  tab.click("How to play")
  expect tab.has_text(css("dialog"), "turn on Take out my leaks to hear past it")
  expect tab.has_text(css("dialog"), "Others counts every crowded beat as two drips")
  expect tab.has_text(css("dialog"), "by ear it may hide a drip")
}
