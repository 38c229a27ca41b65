// Several tabs that save the same texts, and the clashes between them.
import test_tabs { BrowserTab, css, open_tab, role, wait }
import ./helpers {
  Edit, all_texts, choose, dismiss_all, houses, make, open_after_failed_save, open_for_any_edit,
  open_town, says_damaged, says_unsaved, stored_texts, stored_version, texts_key,
}

with test_tabs

test "a second tab follows the first, and neither loses the other's work" {
  first = open_town("Mill, 1", "[North]\nMill, 1")
  second = open_tab("/")
  second.click("Known addresses")
  first.type("Lines", "[South]\nMill, all")
  second.type("Lines", "Mill, 2")
  expect houses(first) == ["2 Mill: South"] and houses(second) == ["2 Mill: South"]
  first.click("Known addresses")
  expect first.value("Lines") == "Mill, 2"
}

const clash = "Another tab has changed the saved texts"

fn open_with_more_addresses() -> BrowserTab {
  tab = open_tab("/")
  tab.click("Known addresses")
  tab.type("Lines", "Quay, 1 to 9")
  tab
}

// Undo may no longer be offered.
fn attempt(edit_made: Edit, tab: BrowserTab) {
  if edit_made == :undoing and tab.is_disabled("Undo") { return }
  if edit_made == :redoing and tab.is_disabled("Redo") { return }
  make(edit_made, tab)
}

test "after a failed save, a tab spares another's work, says so, and keeps its own text" {
  set_time_limit(120s)
  edit_made = each(Edit.undoing, :typing, :opening, :clearing)
  first = open_after_failed_save()
  second = open_with_more_addresses()
  attempt(edit_made, first)
  expect second.value("Lines") == "Quay, 1 to 9"
  expect stored_texts(first) == `{"postal":"[N]","service":"","addresses":"Quay, 1 to 9"}`
  expect first.has_text(role(:alert), clash)
  first.click("Download this text")
  expect first.downloads()[0].text() == if edit_made == :typing { "[S]x" } else { "[S]" }
}

// A tab that was asleep doesn't hear a write, and one whose save failed has nowhere to show it.
test "no edit writes over anything that's saved and that this tab hasn't shown" {
  set_time_limit(120s)
  (has_failed, is_heard) = each((false, false), (true, false), (true, true))
  theirs = each(`{"postal":"[Theirs]","service":"","addresses":"Quay, 1, 8"}`, "damaged")
  edit_made = each(Edit.all)
  tab = open_for_any_edit()
  if has_failed {
    tab.set_storage_full(true)
    tab.click("Service")
    tab.paste("Lines", "[Mine]")
    wait(3s)
    tab.paste("Lines", "#")
    tab.click("Undo")
    tab.click("Postal")
    tab.set_storage_full(false)
  }

  tab.store(:local, texts_key, theirs, is_heard: is_heard)
  if tab.count(role(:button, "Tidy")) > 0 { attempt(edit_made, tab) }
  expect stored_texts(tab) == theirs
  expect says_damaged(tab) == (theirs == "damaged")
  expect says_unsaved(tab) == (has_failed or edit_made == :typing)
  if theirs == "damaged" { return }
  expect tab.screen().contains(clash)
  expect all_texts(tab)[1] == if has_failed { "[Mine]" } else { "" }
}

test "typing takes in a change that this tab had missed in another text" {
  tab = open_town("Quay, 1", "[N]")
  missed = `{"postal":"[N]","service":"[X]","addresses":"Quay, 1"}`
  tab.store(:local, texts_key, missed, is_heard: false)
  tab.press_in("Lines", "#")
  expect stored_texts(tab) == missed.replace("[N]", "[N]#") and not says_unsaved(tab)
}

test "the clerk chooses whose texts to keep, and both tabs go on from those" {
  set_time_limit(120s)
  (choice, accept, kept) = each(
    ("Keep this tab's texts", "Erase and save these", "[S]||Quay, 1"),
    ("Use the other tab's texts", "Drop them", "[N]||Quay, 1 to 9"),
  )

  first = open_after_failed_save()
  second = open_with_more_addresses()
  for answer in ["Cancel", accept] {
    expect first.value("Lines") == "[S]" and second.value("Lines") == "Quay, 1 to 9"
    first.click(choice)
    first.click(answer)
  }

  expect not says_unsaved(first) and first.is_disabled("Undo")
  for tab in [first, second] { expect all_texts(tab).join("|") == kept }
  first.type("Lines", "Quay, 2")
  expect second.value("Lines") == "Quay, 2"
}

test "agreeing to erase another tab's work doesn't cover what it saves meanwhile" {
  first = open_after_failed_save()
  _ = open_with_more_addresses()
  first.click("Keep this tab's texts")
  later = each(`{"postal":"[Later]","service":"","addresses":""}`, "damaged")
  first.store(:local, texts_key, later, is_heard: each(true, false))
  first.click("Erase and save these")
  expect stored_texts(first) == later and says_unsaved(first)
}

test "during a clash, Go back refuses once, and Mark as agreed takes this tab's texts" {
  set_time_limit(120s)
  first = open_town("Quay, 1", "[N]")
  choose(first, "Mark as agreed")
  dismiss_all(first)
  choose(first, "Go back to the agreed version")
  expect first.is_visible("The texts are already as agreed.")
  dismiss_all(first)
  first.set_storage_full(true)
  first.type("Lines", "[S]")
  first.set_storage_full(false)
  second = open_with_more_addresses()

  choose(first, "Go back to the agreed version")
  expect first.count(css(".toast")) == 1 and first.value("Lines") == "[S]"
  expect first.is_visible("{clash}, so that wasn't done. Choose which to keep first.")

  choose(first, "Mark as agreed")
  first.click("Replace")
  agreed = stored_version(first) else ""
  expect agreed.starts_with(`{"texts":{"postal":"[S]","service":"","addresses":"Quay, 1"},`)
  expect stored_texts(first) == `{"postal":"[N]","service":"","addresses":"Quay, 1 to 9"}`

  first.click("Keep this tab's texts")
  second.type("Lines", "Quay, 1 to 5")
  first.click("Erase and save these")
  expect first.is_visible("The other tab has saved again since, so nothing was erased.")
  expect stored_texts(first) == `{"postal":"[N]","service":"","addresses":"Quay, 1 to 5"}`
}

// The first tab has "[S]" unsaved, and the second has saved "[W]" over "[N]".
fn open_clashing_tabs() -> (BrowserTab, BrowserTab) {
  first = open_after_failed_save()
  second = open_tab("/")
  second.type("Lines", "[W]")
  expect first.is_visible("Keep this tab's texts")
  (first, second)
}

test "a clash ends with no question if the other tab saves the same texts" {
  (first, second) = open_clashing_tabs()
  second.type("Lines", "[S]")
  expect not says_unsaved(first) and first.count(css("dialog")) == 0
  expect first.value("Lines") == "[S]"
}

test "a clash gives way to Try again if the other tab undoes its change" {
  (first, second) = open_clashing_tabs()
  second.click("Undo")
  first.click("Try again")
  expect not says_unsaved(first)
    and first.value("Lines") == "[S]"
    and second.value("Lines") == "[S]"
}
