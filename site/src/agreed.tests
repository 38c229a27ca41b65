import test_tabs { BrowserTab, css, open_blank_tab, open_tab }
import ./example
import ./helpers {
  all_texts, choose, open_agreed_example, open_town, start_over, stored_texts, stored_version,
  texts_key, version_key,
}

with test_tabs

fn version_in(tab: BrowserTab) -> Version? { json.try_decode<Version>(try stored_version(tab)) }

test "Mark as agreed keeps all three texts with the clerk's date, despite gaps and overlaps" {
  tab = open_blank_tab()
  tab.set_time_zone("Pacific/Honolulu")
  tab.visit("/")
  expect stored_version(tab) is none
  choose(tab, "Mark as agreed")
  kept = version_in(tab) else panic("a version is saved")
  expect "{kept.date}" == "2027-02-28"
  expect kept.texts
    == Texts { postal: example.postal, service: example.service, addresses: example.addresses }
}

test "Mark as agreed names an unreadable line in any text, without asking" {
  set_time_limit(120s)
  (title, text) =
    each(("Postal", "[N]\nQuay, 1 to"), ("Service", "\nQuay, 1"), ("Known addresses", "\nQuay"))
  tab = open_agreed_example()
  before = stored_version(tab)
  tab.click(title)
  tab.type("Lines", text)
  tab.click("Postal")
  choose(tab, "Mark as agreed")
  expect tab.is_visible("{title}, line 2 can't be read, so nothing was marked as agreed.")
  expect stored_version(tab) == before and tab.count(css("dialog")) == 0
}

test "replacing and forgetting ask first, leave the texts alone, and can't be undone" {
  set_time_limit(120s)
  (item, accept) = each(("Mark as agreed", "Replace"), ("Forget the agreed version", "Forget"))
  tab = open_town("Quay, 1", "[N]")
  choose(tab, "Mark as agreed")
  tab.type("Lines", "[S]")
  for answer in ["Cancel", accept] {
    expect version_in(tab)?.texts.postal == "[N]"
    choose(tab, item)
    tab.click(answer)
  }

  expect all_texts(tab) == ["[S]", "", "Quay, 1"]
  tab.click("Undo")
  expect tab.value("Lines") == "[N]"
  expect if accept == "Forget" {
    stored_version(tab) is none
  } else {
    version_in(tab)?.texts.postal == "[S]"
  }
}

test "going back restores the three texts exactly, as one step" {
  set_time_limit(120s)
  tab = open_agreed_example()
  choose(tab, "Go back to the agreed version")
  expect tab.is_disabled("Undo")
  choose(tab, "Start with nothing")
  tab.click("Replace")
  tab.type("Lines", "Quay, 1 to")
  choose(tab, "Go back to the agreed version")
  expect all_texts(tab) == [example.postal, example.service, example.addresses]
  tab.click("Undo")
  expect all_texts(tab) == ["Quay, 1 to", "", ""]
}

test "if the browser can't save a first copy, there's no agreed version" {
  tab = open_town("Quay, 1", "[N]")
  tab.set_storage_full(true)
  choose(tab, "Mark as agreed")
  expect tab.is_visible("The browser couldn't save the agreed version, so nothing has changed.")
  tab.set_storage_full(false)
  tab.type("Lines", "[S]")
  tab.click("More")
  expect stored_version(tab) is none and not tab.is_visible("Go back to the agreed version")
}

test "another tab's agreement is heard, and doesn't end this tab's Undo" {
  first = open_town("Quay, 1", "[N]")
  first.type("Lines", "[S]")
  choose(open_tab("/"), "Mark as agreed")
  first.click("Undo")
  expect first.value("Lines") == "[N]"
  choose(first, "Go back to the agreed version")
  expect first.value("Lines") == "[S]"
}

test "a tab that missed an agreement still asks before replacing it" {
  elsewhere = stored_version(open_agreed_example())
  tab = open_tab("/", browser: "other")
  tab.type("Lines", "[S]")
  tab.store(:local, version_key, elsewhere, is_heard: false)
  choose(tab, "Mark as agreed")
  tab.click("Cancel")
  expect stored_version(tab) == elsewhere
}

test "a line that another tab breaks while the question is open isn't agreed" {
  first = open_agreed_example()
  before = stored_version(first)
  choose(first, "Mark as agreed")
  open_tab("/").type("Lines", "Quay")
  first.click("Replace")
  expect stored_version(first) == before
  expect first.is_visible("Postal, line 1 can't be read, so nothing was marked as agreed.")
}

test "going back first shows work that this tab had missed, and can then be undone to it" {
  tab = open_town("Quay, 1", "[N]")
  choose(tab, "Mark as agreed")
  missed = `{"postal":"[S]","service":"","addresses":""}`
  tab.store(:local, texts_key, missed, is_heard: false)
  choose(tab, "Go back to the agreed version")
  expect tab.value("Lines") == "[S]" and stored_texts(tab) == missed
  choose(tab, "Go back to the agreed version")
  expect tab.value("Lines") == "[N]"
  tab.click("Undo")
  expect tab.value("Lines") == "[S]"
}

const notice = "The agreed version couldn't be read"

test "a damaged agreed version is kept until the clerk erases it, which leaves the texts" {
  set_time_limit(120s)
  damaged = each(
    "",
    "null",
    `{"texts":{"postal":"[Nörth]","service":"","addr`,
    `{"texts":{"postal":"","service":"","addresses":""},"date":"2027-02-30"}`,
    `{"texts":{"postal":"","service":"Quay, 1 to","addresses":""},"date":"2027-03-01"}`,
  )

  tab = open_town("Quay, 1", "[N]")
  tab.store(:local, version_key, damaged)
  expect tab.is_visible(notice)
  tab.click("Start over")
  tab.click("Cancel")
  tab.reload()
  tab.click("Download the saved data")
  expect tab.downloads().map(file => file.text()) == [damaged] and stored_version(tab) == damaged
  start_over(tab)
  expect stored_version(tab) is none and all_texts(tab) == ["[N]", "", "Quay, 1"]
}

test "erasing damaged texts leaves the agreed version to go back to" {
  tab = open_agreed_example()
  tab.store(:local, texts_key, "damaged")
  start_over(tab)
  choose(tab, "Go back to the agreed version")
  expect tab.value("Lines") == example.postal
}

test "if both are damaged, both are downloaded, and erased together" {
  tab = open_blank_tab()
  tab.store(:local, texts_key, "first")
  tab.store(:local, version_key, "second")
  tab.visit("/")
  expect tab.is_visible("The saved texts and the agreed version couldn't be read")
  tab.click("Download the saved data")
  expect tab.downloads().map(file => file.text()) == ["first", "second"]
  start_over(tab)
  expect tab.value("Lines") == "" and tab.stored_keys(:local) == [texts_key]
}

test "no yes covers data that's damaged while the question is open" {
  set_time_limit(120s)
  key = each(texts_key, version_key)
  other_key = if key == texts_key { version_key } else { texts_key }
  accept = each("Replace", "Forget", "Erase and start over")
  tab = open_agreed_example()
  match accept {
    "Replace" => choose(tab, "Mark as agreed")
    "Forget" => choose(tab, "Forget the agreed version")
    else => {
      tab.store(:local, other_key, "damaged earlier")
      tab.click("Start over")
    }
  }

  tab.store(:local, key, "damaged", is_heard: false)
  tab.click(accept)
  tab.reload()
  expect tab.stored(:local, key) == "damaged" and tab.is_visible("Download the saved data")
}

test "starting over can't erase a version that another tab has agreed since" {
  tab = open_agreed_example()
  sound = stored_version(tab)
  tab.store(:local, version_key, "damaged")
  tab.click("Start over")
  tab.store(:local, version_key, sound, is_heard: false)
  tab.click("Erase and start over")
  expect stored_version(tab) == sound and not tab.is_visible(notice)
}
