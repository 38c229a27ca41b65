import test_tabs { css, open_tab }
import ./helpers { open_town }

with test_tabs

test "the keys that Help lists do what it says" {
  tab = open_tab("/")
  tab.press("n")
  expect tab.texts(css(".verdict h3")) == ["22 Mill Road"]
  tab.press("t")
  tab.click("Make 3 joins")
  tab.press("ctrl+z")
  expect tab.is_disabled("Undo")
  tab.press("ctrl+shift+z")
  expect tab.is_enabled("Undo")
  tab.press("?")
  expect tab.is_visible("How to write the lines")
  expect tab.is_visible("Changes since the agreed version")
  tab.press("escape")
  tab.press("ctrl+k")
  expect tab.is_focused("Look up an address")
}

test "letters typed in the editor are only text" {
  tab = open_town("Quay, 1", "")
  tab.press_in("Lines", "t")
  tab.press("n")
  expect tab.value("Lines") == "tn" and tab.count(css("dialog, .verdict")) == 0
}
