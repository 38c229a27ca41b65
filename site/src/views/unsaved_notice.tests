// Saves that fail. saving.tests has those that then clash with another tab's.
import test_tabs { open_tab, role, wait }
import ../helpers {
  Edit, all_texts, dismiss_all, houses, make, open_for_any_edit, open_town, says_unsaved,
  unsaved_words,
}

with test_tabs

test "typing still works when the browser can't save" {
  tab = open_town("Mill, 1", "[North]\nMill, 1")
  tab.set_storage_full(true)
  tab.type("Lines", "[South]\nMill, 1")
  expect houses(tab) == ["1 Mill: South"]
}

test "a text that the browser couldn't save outlasts an edit to another" {
  tab = open_town("Mill, 1", "[North]")
  tab.set_storage_full(true)
  tab.type("Lines", "[South]")
  tab.click("Service")
  tab.type("Lines", "[Monday]")
  expect all_texts(tab) == ["[South]", "[Monday]", "Mill, 1"]
}

test "the sign of unsaved changes can't be dismissed, and goes once they're saved" {
  tab = open_town("Quay, 1", "[N]")
  tab.resize(each(1280, 320), 568)
  tab.set_storage_full(true)
  tab.type("Lines", "[S]")
  expect says_unsaved(tab)
  dismiss_all(tab)
  wait(1m)
  expect says_unsaved(tab)
  tab.type("Lines", "[T]")
  expect says_unsaved(tab) and tab.has_text(role(:alert), unsaved_words)
  tab.set_storage_full(false)
  tab.type("Lines", "[U]")
  expect not says_unsaved(tab)
  tab.reload()
  expect tab.value("Lines") == "[U]"
}

test "after any edit, the page says that it isn't saved just when a reload would lose it" {
  set_time_limit(120s)
  tab = open_for_any_edit()
  tab.set_storage_full(true)
  tab.click("Service")
  tab.type("Lines", "[X]")
  tab.click("Undo")
  tab.click("Postal")
  dismiss_all(tab)
  tab.set_storage_full(each(true, false))
  make(each(Edit.all), tab)
  dismiss_all(tab)
  (shown, is_said) = (all_texts(tab), says_unsaved(tab))
  tab.reload()
  expect is_said == (all_texts(tab) != shown)
}

test "Try again saves the changes once there's room" {
  tab = open_town("Quay, 1", "[N]")
  tab.set_storage_full(true)
  tab.type("Lines", "[S]")
  tab.click("Try again")
  expect says_unsaved(tab)
  tab.set_storage_full(false)
  tab.click("Try again")
  expect not says_unsaved(tab) and open_tab("/").value("Lines") == "[S]"
}
