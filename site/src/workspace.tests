import test_tabs { BrowserTab, css, open_blank_tab, open_tab, role, wait }
import ./helpers {
  Edit, all_texts, choose, houses, make, open_for_any_edit, open_town, start_over, stored_texts,
  stored_version, texts_key,
}

with test_tabs

test "a burst of typing is one step to undo, and so is a tidy" {
  tab = open_town("Quay, 1", "")
  expect tab.is_disabled("Undo")
  tab.type("Lines", "[N]\nQuay, 1")
  wait(3s)
  tab.type("Lines", "[N]\nQuay, 1, 3")
  tab.click("Tidy")
  tab.click("Make 1 join")
  for earlier in ["[N]\nQuay, 1, 3", "[N]\nQuay, 1", ""] {
    tab.click("Undo")
    expect tab.value("Lines") == earlier
  }

  expect tab.is_disabled("Undo")
  tab.click("Redo")
  expect houses(tab) == ["1 Quay: N"]
  tab.type("Lines", "[S]")
  expect tab.is_disabled("Redo")
}

test "Undo opens the text that it changes" {
  tab = open_town("Quay, 1", "[N]", service: "[X]")
  tab.click("Service")
  tab.type("Lines", "[Y]")
  tab.click("Known addresses")
  tab.click("Undo")
  expect tab.value("Lines") == "[X]"
  tab.click("Known addresses")
  expect tab.value("Lines") == "Quay, 1"
}

test "Undo can't erase another tab's work" {
  tab = open_town("Quay, 1", "")
  tab.type("Lines", "[N]")
  expect tab.is_enabled("Undo")
  open_tab("/").type("Lines", "[S]")
  expect tab.value("Lines") == "[S]" and tab.is_disabled("Undo")
}

const notice = "The saved texts couldn't be read"

test "damaged data is kept, and can be downloaded, until the clerk agrees to start over" {
  set_time_limit(120s)
  tab = open_town("Quay, 1", "[Nörth]\nQuay, 1")
  sound = stored_texts(tab) else panic("the town is saved")
  damaged = sound[..sound.size - 10]
  tab.store(:local, texts_key, damaged)
  tab.reload()
  expect tab.is_visible(notice)
  tab.click("Download the saved data")
  expect tab.downloads().map(file => file.text()) == [damaged]
  for key in ["x", "t", "ctrl+z", "ctrl+shift+z"] { tab.press(key) }
  tab.click("Start over")
  tab.click("Cancel")
  expect tab.is_visible(notice) and stored_texts(tab) == damaged
  tab.reload()
  expect tab.is_visible(notice) and stored_texts(tab) == damaged
  start_over(tab)
  expect not tab.is_visible(notice) and tab.value("Lines") == "" and tab.is_disabled("Undo")
  tab.type("Lines", "[South]")
  tab.reload()
  expect not tab.is_visible(notice) and tab.value("Lines") == "[South]"
}

test "whatever is wrong with the saved data, it's reported and downloaded as it is" {
  damaged = each(
    "",
    "null",
    `{"postal":"[N]","service":""}`,
    `{"postal":7,"service":"","addresses":""}`,
    `{"postal":"","service":"","addresses":""}}`,
    "\u{feff} [Nörth]\r\n\u{0}🏠\r",
  )

  tab = open_blank_tab()
  tab.store(:local, texts_key, damaged)
  tab.visit("/")
  expect tab.is_visible(notice)
  expect tab.texts(css("button")) == ["Download the saved data", "Start over"]
  tab.click("Download the saved data")
  expect tab.downloads().map(file => file.text()) == [damaged] and stored_texts(tab) == damaged
}

// A tab that was asleep doesn't hear what another one wrote.
test "no edit writes over data that was damaged while the page was open" {
  set_time_limit(120s)
  tab = open_for_any_edit()
  tab.store(:local, texts_key, "damaged", is_heard: false)
  make(each(Edit.all), tab)
  expect stored_texts(tab) == "damaged"
  expect tab.is_visible(notice) and tab.count(css(".toast")) == 0
}

test "agreeing to replace the texts isn't agreeing to erase data that's damaged meanwhile" {
  tab = open_town("Quay, 1", "[N]")
  choose(tab, "Load the example town")
  tab.store(:local, texts_key, "damaged")
  tab.click("Replace")
  expect stored_texts(tab) == "damaged" and tab.is_visible(notice)
}

test "starting over can't erase what another tab has typed since it started over" {
  set_time_limit(120s)
  first = open_town("Quay, 1", "[N]")
  first.store(:local, texts_key, "damaged")
  second = open_tab("/")
  for tab in [first, second] { tab.click("Start over") }
  second.click("Erase and start over")
  second.type("Lines", "[S]")
  first.click("Erase and start over")
  first.reload()
  expect first.value("Lines") == "[S]" and second.value("Lines") == "[S]"
}

test "starting over frees the room that the damaged data took" {
  tab = open_blank_tab()
  tab.store(:local, texts_key, "x".repeat(each(10, 4_000_000)))
  tab.visit("/")
  start_over(tab)
  tab.type("Lines", "[S]")
  tab.reload()
  expect tab.value("Lines") == "[S]" and tab.stored_keys(:local) == [texts_key]
}

const unsaved = "Your changes couldn't be saved"

fn says_unsaved(tab: BrowserTab) -> Bool { tab.screen().contains(unsaved) }

fn dismiss_all(tab: BrowserTab) {
  while tab.count(role(:button, "Dismiss")) > 0 { tab.click(role(:button, "Dismiss")) }
}

test "the sign of unsaved changes can't be dismissed, and goes once they're saved" {
  tab = open_town("Quay, 1", "[N]")
  tab.resize(each(1280, 320), 568)
  tab.set_storage_full(true)
  tab.type("Lines", "[S]")
  expect says_unsaved(tab)
  dismiss_all(tab)
  wait(1m)
  expect says_unsaved(tab)
  tab.type("Lines", "[T]")
  expect says_unsaved(tab) and tab.has_text(role(:alert), unsaved)
  tab.set_storage_full(false)
  tab.type("Lines", "[U]")
  expect not says_unsaved(tab)
  tab.reload()
  expect tab.value("Lines") == "[U]"
}

test "after any edit, the page says that it isn't saved just when a reload would lose it" {
  set_time_limit(120s)
  tab = open_for_any_edit()
  tab.set_storage_full(true)
  tab.click("Service")
  tab.type("Lines", "[X]")
  tab.click("Undo")
  tab.click("Postal")
  dismiss_all(tab)
  tab.set_storage_full(each(true, false))
  make(each(Edit.all), tab)
  dismiss_all(tab)
  (shown, is_said) = (all_texts(tab), says_unsaved(tab))
  tab.reload()
  expect is_said == (all_texts(tab) != shown)
}

test "Try again saves the changes once there's room" {
  tab = open_town("Quay, 1", "[N]")
  tab.set_storage_full(true)
  tab.type("Lines", "[S]")
  tab.click("Try again")
  expect says_unsaved(tab)
  tab.set_storage_full(false)
  tab.click("Try again")
  expect not says_unsaved(tab) and open_tab("/").value("Lines") == "[S]"
}

const clash = "Another tab has changed the saved texts"

// Postal is "[S]" on the screen and "[N]" in storage, which has room again.
fn open_after_failed_save() -> BrowserTab {
  tab = open_town("Quay, 1", "[N]")
  tab.set_storage_full(true)
  tab.type("Lines", "[S]")
  tab.set_storage_full(false)
  tab
}

fn open_with_more_addresses() -> BrowserTab {
  tab = open_tab("/")
  tab.click("Known addresses")
  tab.type("Lines", "Quay, 1 to 9")
  tab
}

// Undo may no longer be offered.
fn attempt(edit_made: Edit, tab: BrowserTab) {
  if edit_made == :undoing and tab.is_disabled("Undo") { return }
  if edit_made == :redoing and tab.is_disabled("Redo") { return }
  make(edit_made, tab)
}

test "after a failed save, a tab spares another's work, says so, and keeps its own text" {
  set_time_limit(120s)
  edit_made = each(Edit.undoing, :typing, :opening, :clearing)
  first = open_after_failed_save()
  second = open_with_more_addresses()
  attempt(edit_made, first)
  expect second.value("Lines") == "Quay, 1 to 9"
  expect stored_texts(first) == `{"postal":"[N]","service":"","addresses":"Quay, 1 to 9"}`
  expect first.has_text(role(:alert), clash)
  first.click("Download this text")
  expect first.downloads()[0].text() == if edit_made == :typing { "[S]x" } else { "[S]" }
}

test "after a failed save, damaged data gets its notice, and Undo leaves it" {
  damaged = `{"postal":"precious`
  tab = open_after_failed_save()
  tab.store(:local, texts_key, damaged, is_heard: each(true, false))
  if tab.count(role(:button, "Undo")) > 0 { tab.click("Undo") }
  for _ in 0..2 {
    expect tab.is_visible(notice)
    tab.click("Download the saved data")
    expect tab.downloads().last()?.text() == damaged
    tab.reload()
  }
}

// A tab that was asleep doesn't hear a write, and one whose save failed has nowhere to show it.
test "no edit writes over anything that's saved and that this tab hasn't shown" {
  set_time_limit(120s)
  (has_failed, is_heard) = each((false, false), (true, false), (true, true))
  theirs = each(`{"postal":"[Theirs]","service":"","addresses":"Quay, 1, 8"}`, "damaged")
  edit_made = each(Edit.all)
  tab = open_for_any_edit()
  if has_failed {
    tab.set_storage_full(true)
    tab.click("Service")
    tab.paste("Lines", "[Mine]")
    wait(3s)
    tab.paste("Lines", "#")
    tab.click("Undo")
    tab.click("Postal")
    tab.set_storage_full(false)
  }

  tab.store(:local, texts_key, theirs, is_heard: is_heard)
  if tab.count(role(:button, "Tidy")) > 0 { attempt(edit_made, tab) }
  expect stored_texts(tab) == theirs
  expect tab.is_visible(notice) == (theirs == "damaged")
  expect says_unsaved(tab) == (has_failed or edit_made == :typing)
  if theirs == "damaged" { return }
  expect tab.screen().contains(clash)
  expect all_texts(tab)[1] == if has_failed { "[Mine]" } else { "" }
}

test "typing takes in a change that this tab had missed in another text" {
  tab = open_town("Quay, 1", "[N]")
  missed = `{"postal":"[N]","service":"[X]","addresses":"Quay, 1"}`
  tab.store(:local, texts_key, missed, is_heard: false)
  tab.press_in("Lines", "#")
  expect stored_texts(tab) == missed.replace("[N]", "[N]#") and not says_unsaved(tab)
}

test "the clerk chooses whose texts to keep, and both tabs go on from those" {
  set_time_limit(120s)
  (choice, accept, kept) = each(
    ("Keep this tab's texts", "Erase and save these", "[S]||Quay, 1"),
    ("Use the other tab's texts", "Drop them", "[N]||Quay, 1 to 9"),
  )

  first = open_after_failed_save()
  second = open_with_more_addresses()
  for answer in ["Cancel", accept] {
    expect first.value("Lines") == "[S]" and second.value("Lines") == "Quay, 1 to 9"
    first.click(choice)
    first.click(answer)
  }

  expect not says_unsaved(first) and first.is_disabled("Undo")
  for tab in [first, second] { expect all_texts(tab).join("|") == kept }
  first.type("Lines", "Quay, 2")
  expect second.value("Lines") == "Quay, 2"
}

test "agreeing to erase another tab's work doesn't cover what it saves meanwhile" {
  first = open_after_failed_save()
  _ = open_with_more_addresses()
  first.click("Keep this tab's texts")
  later = each(`{"postal":"[Later]","service":"","addresses":""}`, "damaged")
  first.store(:local, texts_key, later, is_heard: each(true, false))
  first.click("Erase and save these")
  expect stored_texts(first) == later and says_unsaved(first)
}

test "unsaved changes can be downloaded from the notice of damaged data, and erasing warns of them" {
  tab = open_after_failed_save()
  tab.store(:local, texts_key, "damaged")
  tab.click("Download this tab's texts")
  expect tab.downloads().map(file => file.text()).sorted() == ["", "Quay, 1", "[S]"]
  tab.click("Start over")
  expect tab.has_text(css("dialog"), "This tab's unsaved changes go too.")
  tab.click("Erase and start over")
  expect tab.value("Lines") == "" and not says_unsaved(tab)
}

test "during a clash, Go back refuses once, and Mark as agreed takes this tab's texts" {
  set_time_limit(120s)
  first = open_town("Quay, 1", "[N]")
  choose(first, "Mark as agreed")
  dismiss_all(first)
  choose(first, "Go back to the agreed version")
  expect first.is_visible("The texts are already as agreed.")
  dismiss_all(first)
  first.set_storage_full(true)
  first.type("Lines", "[S]")
  first.set_storage_full(false)
  second = open_with_more_addresses()

  choose(first, "Go back to the agreed version")
  expect first.count(css(".toast")) == 1 and first.value("Lines") == "[S]"
  expect first.is_visible("{clash}, so that wasn't done. Choose which to keep first.")

  choose(first, "Mark as agreed")
  first.click("Replace")
  agreed = stored_version(first) else ""
  expect agreed.starts_with(`{"texts":{"postal":"[S]","service":"","addresses":"Quay, 1"},`)
  expect stored_texts(first) == `{"postal":"[N]","service":"","addresses":"Quay, 1 to 9"}`

  first.click("Keep this tab's texts")
  second.type("Lines", "Quay, 1 to 5")
  first.click("Erase and save these")
  expect first.is_visible("The other tab has saved again since, so nothing was erased.")
  expect stored_texts(first) == `{"postal":"[N]","service":"","addresses":"Quay, 1 to 5"}`
}

// The first tab has "[S]" unsaved, and the second has saved "[W]" over "[N]".
fn open_clashing_tabs() -> (BrowserTab, BrowserTab) {
  first = open_after_failed_save()
  second = open_tab("/")
  second.type("Lines", "[W]")
  expect first.is_visible("Keep this tab's texts")
  (first, second)
}

test "a clash ends with no question if the other tab saves the same texts" {
  (first, second) = open_clashing_tabs()
  second.type("Lines", "[S]")
  expect not says_unsaved(first) and first.count(css("dialog")) == 0
  expect first.value("Lines") == "[S]"
}

test "a clash gives way to Try again if the other tab undoes its change" {
  (first, second) = open_clashing_tabs()
  second.click("Undo")
  first.click("Try again")
  expect not says_unsaved(first)
    and first.value("Lines") == "[S]"
    and second.value("Lines") == "[S]"
}
