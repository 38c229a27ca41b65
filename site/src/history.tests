// Undo and Redo.
import test_tabs { open_tab, wait }
import ./helpers { houses, open_town }

with test_tabs

test "a burst of typing is one step to undo, and so is a tidy" {
  tab = open_town("Quay, 1", "")
  expect tab.is_disabled("Undo")
  tab.type("Lines", "[N]\nQuay, 1")
  wait(3s)
  tab.type("Lines", "[N]\nQuay, 1, 3")
  tab.click("Tidy")
  tab.click("Make 1 join")
  for earlier in ["[N]\nQuay, 1, 3", "[N]\nQuay, 1", ""] {
    tab.click("Undo")
    expect tab.value("Lines") == earlier
  }

  expect tab.is_disabled("Undo")
  tab.click("Redo")
  expect houses(tab) == ["1 Quay: N"]
  tab.type("Lines", "[S]")
  expect tab.is_disabled("Redo")
}

test "Undo opens the text that it changes" {
  tab = open_town("Quay, 1", "[N]", service: "[X]")
  tab.click("Service")
  tab.type("Lines", "[Y]")
  tab.click("Known addresses")
  tab.click("Undo")
  expect tab.value("Lines") == "[X]"
  tab.click("Known addresses")
  expect tab.value("Lines") == "Quay, 1"
}

test "Undo can't erase another tab's work" {
  tab = open_town("Quay, 1", "")
  tab.type("Lines", "[N]")
  expect tab.is_enabled("Undo")
  open_tab("/").type("Lines", "[S]")
  expect tab.value("Lines") == "[S]" and tab.is_disabled("Undo")
}
