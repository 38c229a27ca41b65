import test_tabs { BrowserTab, css, open_tab }
import ../example
import ../helpers { Edit, make, open_for_any_edit, open_town, rewrite }

with test_tabs

const pasted = "[North]\nQuay, 1 to 2\nQuay, 3 to 4\n"

fn open_with_south_replaced() -> BrowserTab {
  tab = open_town("Quay, 1 to 9\n", "[South]\nQuay, 5 to 9\n")
  tab.press_in("Lines", "ctrl+a")
  tab.paste("Lines", pasted)
  tab
}

test "Ctrl+Z after a Tidy doesn't bring back a deleted district" {
  tab = open_with_south_replaced()
  tab.click("Tidy")
  tab.click("Make 1 join")
  tab.press_in("Lines", "ctrl+z")
  expect tab.value("Lines") == "[North]\nQuay, 1 to 4\n"
  tab.reload()
  expect tab.value("Lines") == "[North]\nQuay, 1 to 4\n"
}

test "Ctrl+Z leaves another tab's text alone, and the editor keeps the focus" {
  tab = open_with_south_replaced()
  open_tab("/").type("Lines", "[East]\n")
  expect tab.is_focused("Lines")
  tab.press("ctrl+z")
  expect tab.value("Lines") == "[East]\n"
  tab.press("t")
  expect tab.value("Lines") == "[East]\nt"
}

test "typing on after another tab's edit brings no warning of lost text" {
  tab = open_town("Quay, 1", "[N]")
  tab.press_in("Lines", "x")
  open_tab("/").type("Lines", "[S]")
  tab.press("y")
  expect tab.value("Lines") == "[S]y" and not tab.screen().contains("You had typed")
  tab.press("ctrl+z")
  expect tab.value("Lines") == "[S]"
}

test "after a Tidy, the keys undo and redo only what's typed next" {
  tab = open_tab("/")
  tab.press_in("Lines", "ctrl+end")
  for key in "Mill Road, 44".chars {
    tab.press(if key == ' ' { "space" } else { "{key}" })
  }

  expect tab.value("Lines") == "{example.postal}Mill Road, 44"
  tab.click("Tidy")
  tab.click("Make 4 joins")
  tidied = tab.value("Lines")
  for keys in ["ctrl+z", "ctrl+z", "ctrl+z", "ctrl+z", "ctrl+shift+z"] {
    tab.press_in("Lines", keys)
    expect tab.value("Lines") == tidied
  }

  tab.press("ctrl+end")
  for (keys, added) in [("x", "x"), ("ctrl+z", ""), ("ctrl+shift+z", "x")] {
    tab.press(keys)
    expect tab.value("Lines") == "{tidied}{added}"
  }
}

test "Ctrl+Z after the Undo button doesn't leave the text there twice" {
  tab = open_tab("/")
  tab.press_in("Lines", "ctrl+a")
  tab.press("delete")
  tab.click("Undo")
  tab.press_in("Lines", "ctrl+z")
  expect tab.value("Lines") == example.postal
}

// Each kind of key that the browser keeps an undo step for. The code field handles the last two.
const typed_keys = ["ctrl+a", "#", "left", "y", "delete", "z", "backspace", "enter", "tab"]

// The browser has one list of steps for the whole page, so the keys reach the editor from any
// field.
test "whatever changes the text, undoing and redoing only make texts that it has been" {
  set_time_limit(120s)
  change = each(Edit.all.map(it => some(it)) + [none])
  field = each("Lines", "Look up an address")
  tab = open_for_any_edit()
  var had: List<Text> = ["[A]", tab.value("Lines")]
  if change != some(:redoing) {
    tab.press_in("Lines", "ctrl+a")
    tab.paste("Lines", "[N]\nQuay, 3, 1")
    had.push(tab.value("Lines"))
  }

  // Typing a text a key at a time passes through each of its beginnings.
  had.extend(List.filled_by(15, size => "[N]\nQuay, 1, 3".first_bytes(size)))
  if change is some(made) { make(made, tab) } else { rewrite(open_tab("/"), "[N]", "[East]") }
  had.push(tab.value("Lines"))
  for typed in [0, typed_keys.size] {
    for key in typed_keys[..typed] {
      tab.press_in("Lines", key)
      had.push(tab.value("Lines"))
    }

    for keys in List.filled(typed + 2, "ctrl+z")
        + ["ctrl+y"]
        + List.filled(typed + 1, "ctrl+shift+z") {
      tab.press_in(field, keys)
      expect had.has(tab.value("Lines"))
    }
  }
}

test "a rewrite leaves the editor scrolled where it was" {
  tab = open_town("Quay, 1", "[N]\n{"#\n".repeat(200)}")
  tab.click("Lines")
  tab.scroll_by(css(".sheet"), 0.0, 1000.0)
  before = tab.bounding_box("Lines")
  expect before.y < 0.0
  rewrite(open_tab("/"), "[N]", "[S]")
  expect tab.value("Lines").starts_with("[S]") and tab.bounding_box("Lines") == before
}
