// Saved texts that can't be read. agreed.tests has the like for the agreed version.
import test_tabs { css, open_blank_tab, open_tab, role }
import ../helpers {
  Edit, choose, make, open_after_failed_save, open_for_any_edit, open_town, says_damaged,
  says_unsaved, start_over, stored_texts, texts_key,
}

with test_tabs

test "damaged data is kept, and can be downloaded, until the clerk agrees to start over" {
  set_time_limit(120s)
  tab = open_town("Quay, 1", "[Nörth]\nQuay, 1")
  sound = stored_texts(tab) else panic("the town is saved")
  damaged = sound[..sound.size - 10]
  tab.store(:local, texts_key, damaged)
  tab.reload()
  expect says_damaged(tab)
  tab.click("Download the saved data")
  expect tab.downloads().map(file => file.text()) == [damaged]
  for key in ["x", "t", "ctrl+z", "ctrl+shift+z"] { tab.press(key) }
  tab.click("Start over")
  tab.click("Cancel")
  expect says_damaged(tab) and stored_texts(tab) == damaged
  tab.reload()
  expect says_damaged(tab) and stored_texts(tab) == damaged
  start_over(tab)
  expect not says_damaged(tab) and tab.value("Lines") == "" and tab.is_disabled("Undo")
  tab.type("Lines", "[South]")
  tab.reload()
  expect not says_damaged(tab) and tab.value("Lines") == "[South]"
}

test "whatever is wrong with the saved data, it's reported and downloaded as it is" {
  damaged = each(
    "",
    "null",
    `{"postal":"[N]","service":""}`,
    `{"postal":7,"service":"","addresses":""}`,
    `{"postal":"","service":"","addresses":""}}`,
    "\u{feff} [Nörth]\r\n\u{0}🏠\r",
  )

  tab = open_blank_tab()
  tab.store(:local, texts_key, damaged)
  tab.visit("/")
  expect says_damaged(tab)
  expect tab.texts(css("button")) == ["Download the saved data", "Start over"]
  tab.click("Download the saved data")
  expect tab.downloads().map(file => file.text()) == [damaged] and stored_texts(tab) == damaged
}

// A tab that was asleep doesn't hear what another one wrote.
test "no edit writes over data that was damaged while the page was open" {
  set_time_limit(120s)
  tab = open_for_any_edit()
  tab.store(:local, texts_key, "damaged", is_heard: false)
  make(each(Edit.all), tab)
  expect stored_texts(tab) == "damaged"
  expect says_damaged(tab) and tab.count(css(".toast")) == 0
}

test "agreeing to replace the texts isn't agreeing to erase data that's damaged meanwhile" {
  tab = open_town("Quay, 1", "[N]")
  choose(tab, "Load the example town")
  tab.store(:local, texts_key, "damaged")
  tab.click("Replace")
  expect stored_texts(tab) == "damaged" and says_damaged(tab)
}

test "starting over can't erase what another tab has typed since it started over" {
  set_time_limit(120s)
  first = open_town("Quay, 1", "[N]")
  first.store(:local, texts_key, "damaged")
  second = open_tab("/")
  for tab in [first, second] { tab.click("Start over") }
  second.click("Erase and start over")
  second.type("Lines", "[S]")
  first.click("Erase and start over")
  first.reload()
  expect first.value("Lines") == "[S]" and second.value("Lines") == "[S]"
}

test "starting over frees the room that the damaged data took" {
  tab = open_blank_tab()
  tab.store(:local, texts_key, "x".repeat(each(10, 4_000_000)))
  tab.visit("/")
  start_over(tab)
  tab.type("Lines", "[S]")
  tab.reload()
  expect tab.value("Lines") == "[S]" and tab.stored_keys(:local) == [texts_key]
}

test "after a failed save, damaged data gets its notice, and Undo leaves it" {
  damaged = `{"postal":"precious`
  tab = open_after_failed_save()
  tab.store(:local, texts_key, damaged, is_heard: each(true, false))
  if tab.count(role(:button, "Undo")) > 0 { tab.click("Undo") }
  for _ in 0..2 {
    expect says_damaged(tab)
    tab.click("Download the saved data")
    expect tab.downloads().last()?.text() == damaged
    tab.reload()
  }
}

test "unsaved changes can be downloaded from the notice of damaged data, and erasing warns of them" {
  tab = open_after_failed_save()
  tab.store(:local, texts_key, "damaged")
  tab.click("Download this tab's texts")
  expect tab.downloads().map(file => file.text()).sorted() == ["", "Quay, 1", "[S]"]
  tab.click("Start over")
  expect tab.has_text(css("dialog"), "This tab's unsaved changes go too.")
  tab.click("Erase and start over")
  expect tab.value("Lines") == "" and not says_unsaved(tab)
}
