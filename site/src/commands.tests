import test_tabs { css, open_tab }
import ./helpers { open_town }

with test_tabs

test "the keys that Help lists do what it says" {
  tab = open_tab("/")
  tab.press("n")
  expect tab.texts(css(".verdict h3")) == ["22 Mill Road"]
  tab.press("t")
  tab.click("Make 3 joins")
  tab.press("ctrl+z")
  expect tab.is_disabled("Undo")
  tab.press("ctrl+shift+z")
  expect tab.is_enabled("Undo")
  tab.press("?")
  expect tab.is_visible("How to write the lines")
  expect tab.is_visible("Changes since the agreed version")
  tab.press("escape")
  tab.press("ctrl+k")
  expect tab.is_focused("Look up an address")
}

test "letters typed in the editor are only text" {
  tab = open_town("Quay, 1", "")
  tab.press_in("Lines", "t")
  tab.press("n")
  expect tab.value("Lines") == "tn" and tab.count(css("dialog, .verdict")) == 0
}

test "every example in Help can be read, but for those that it calls refused" {
  set_time_limit(120s)
  tab = open_tab("/")
  tab.click("Help")
  examples = tab.texts(css(".examples code"))
  tab.click("Close")
  tab.type("Lines", examples[..6].join("\n"))
  tab.click("Known addresses")
  tab.type("Lines", examples[6..8].join("\n"))
  expect tab.texts(css(".headline")) == ["Assigned: 48 of 49 addresses."]
  expect tab.count(css(".unreadable")) == 0
  tab.click("Postal")
  tab.type("Lines", ([examples[0]] + examples[8..]).join("\n"))
  expect examples.size == 11 and tab.texts(css(".margin .faulty")) == ["2", "3", "4"]
}

test "the arrow keys walk along a strip and across the road" {
  tab = open_town("Quay, 1, 2, 4, 5", "[N]\nQuay, all")
  expect tab.count(css(".house[tabindex=\"0\"]")) == 1
  tab.focus("1 Quay: N")
  for (key, reached) in [("right", 5), ("right", 5), ("down", 4), ("left", 2), ("up", 1)] {
    tab.press(key)
    expect tab.is_focused("{reached} Quay: N")
    expect tab.texts(css(".verdict h3")) == ["{reached} Quay"]
  }
}
