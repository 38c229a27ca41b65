import test_tabs { BrowserTab, open_tab }
import ../example
import ../helpers { open_town }

with test_tabs

const pasted = "[North]\nQuay, 1 to 2\nQuay, 3 to 4\n"

fn open_with_south_replaced() -> BrowserTab {
  tab = open_town("Quay, 1 to 9\n", "[South]\nQuay, 5 to 9\n")
  tab.press_in("Lines", "ctrl+a")
  tab.paste("Lines", pasted)
  tab
}

test "Ctrl+Z after a Tidy doesn't bring back a deleted district" {
  tab = open_with_south_replaced()
  tab.click("Tidy")
  tab.click("Make 1 join")
  tab.press_in("Lines", "ctrl+z")
  expect tab.value("Lines") == "[North]\nQuay, 1 to 4\n"
  tab.reload()
  expect tab.value("Lines") == "[North]\nQuay, 1 to 4\n"
}

test "Ctrl+Z leaves another tab's text alone, and the editor keeps the focus" {
  tab = open_with_south_replaced()
  open_tab("/").type("Lines", "[East]\n")
  expect tab.is_focused("Lines")
  tab.press("ctrl+z")
  expect tab.value("Lines") == "[East]\n"
  tab.press("t")
  expect tab.value("Lines") == "[East]\nt"
}

test "after a Tidy, the keys undo and redo only what's typed next" {
  tab = open_tab("/")
  tab.press_in("Lines", "ctrl+end")
  for key in "Mill Road, 44".chars {
    tab.press(if key == ' ' { "space" } else { "{key}" })
  }

  expect tab.value("Lines") == "{example.postal}Mill Road, 44"
  tab.click("Tidy")
  tab.click("Make 4 joins")
  tidied = tab.value("Lines")
  for keys in ["ctrl+z", "ctrl+z", "ctrl+z", "ctrl+z", "ctrl+shift+z"] {
    tab.press_in("Lines", keys)
    expect tab.value("Lines") == tidied
  }

  tab.press("ctrl+end")
  for (keys, added) in [("x", "x"), ("ctrl+z", ""), ("ctrl+shift+z", "x")] {
    tab.press(keys)
    expect tab.value("Lines") == "{tidied}{added}"
  }
}

test "Ctrl+Z after the Undo button doesn't leave the text there twice" {
  tab = open_tab("/")
  tab.press_in("Lines", "ctrl+a")
  tab.press("delete")
  tab.click("Undo")
  tab.press_in("Lines", "ctrl+z")
  expect tab.value("Lines") == example.postal
}
