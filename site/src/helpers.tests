import json
import test_tabs { BrowserTab, css, open_blank_tab, open_tab, role, wait }

// These are spelled apart from the page's own, since old data has to be found under them.
pub const texts_key = "street-ranges"
pub const version_key = "street-ranges-agreed"

pub fn stored_texts(tab: BrowserTab) -> Text? { tab.stored(:local, texts_key) }

pub fn stored_version(tab: BrowserTab) -> Text? { tab.stored(:local, version_key) }

// Opens the page on a town that was saved earlier.
pub fn open_town(addresses: Text, postal: Text, service: Text = "") -> BrowserTab {
  texts = Map.of([("postal", postal), ("service", service), ("addresses", addresses)], it => it)
  tab = open_blank_tab()
  tab.store(:local, texts_key, json.encode(texts))
  tab.visit("/")
  tab
}

// What a screen reader hears for each house, a column at a time.
pub fn houses(tab: BrowserTab) -> List<Text> {
  var names = List<Text>()
  for street in tab.texts(css(".street h2")) {
    card = ".street[aria-label=\"{street}\"]"
    for column in 1..=tab.count(css("{card} .column")) {
      for side in ["odd", "even"] {
        house = css("{card} .column:nth-child({column}) .{side} .house")
        if tab.count(house) == 1 { names.push(tab.name_of(house)) }
      }
    }
  }

  names
}

pub fn all_texts(tab: BrowserTab) -> List<Text> {
  ["Postal", "Service", "Known addresses"].map(title => {
    tab.click(title)
    tab.value("Lines")
  })
}

pub fn choose(tab: BrowserTab, item: Str) {
  tab.click("More")
  tab.click(item)
}

pub fn give_to(tab: BrowserTab, menu: Str, district: Str) {
  tab.click(menu)
  tab.click(role(:menuitem, district))
}

// Erases damaged data, from its notice.
pub fn start_over(tab: BrowserTab) {
  tab.click("Start over")
  tab.click("Erase and start over")
}

// Looks an address up, and returns the sentences under its heading.
pub fn answer(tab: BrowserTab, address: Str) -> Text {
  tab.type("Look up an address", address)
  tab.texts(css(".verdict p")).join(" ")
}

// Opens the example town, marked as agreed.
pub fn open_agreed_example() -> BrowserTab {
  tab = open_tab("/")
  choose(tab, "Mark as agreed")
  tab
}

// Changes part of the open text, in one edit.
pub fn rewrite(tab: BrowserTab, from: Str, to: Str) {
  text = tab.value("Lines")
  expect text.count(from) == 1
  tab.press_in("Lines", "ctrl+a")
  tab.paste("Lines", text.replace(from, to))
}

// Moves 19 to 22 Market Street from Orchard Hill to Old Town.
pub fn move_market_boundary(tab: BrowserTab) {
  rewrite(tab, "11 to 18", "11 to 22")
  rewrite(tab, "19 to 30", "23 to 30")
}

// Makes changes of four kinds in the example town's Mill Road.
pub fn rework_mill_road(tab: BrowserTab) {
  tab.click("Known addresses")
  rewrite(tab, "10A, 47A, 47B", "3A, 47A, 47B, 49")
  tab.click("Postal")
  rewrite(tab, "even 14 to 24", "even 14 to 20")
  rewrite(tab, "even 22 to 40", "even 22 to 38")
  rewrite(tab, "even 46 to 48", "even 46 to 48, 13")
}

// The number of changes, as the page has it, or "" if it shows none.
pub fn change_count(tab: BrowserTab) -> Text { tab.texts(css(".change-count .total")).join("") }

// Every way that the clerk can change the texts.
pub type Edit = typing | opening | tidying | giving | undoing | redoing | clearing | going_back

// Opens a town where each edit would change Postal, which has been typed in.
pub fn open_for_any_edit() -> BrowserTab {
  tab = open_town("Quay, 1, 8", "[A]")
  choose(tab, "Mark as agreed")
  tab.click("Dismiss")
  tab.type("Lines", "[N]\nQuay, 1, 3")
  wait(3s)
  tab.type("Lines", "[N]")
  tab.click("Undo")
  tab
}

pub fn make(edit_made: Edit, tab: BrowserTab) {
  match edit_made {
    :typing => tab.press_in("Lines", "x")
    :opening => {
      tab.add_file("new.txt", "text/plain", "[S]".bytes)
      tab.drop_files("Lines", ["new.txt"])
    }
    :tidying => {
      tab.click("Tidy")
      tab.click("Make 1 join")
    }
    :giving => give_to(tab, "Give 8 Quay to", "N")
    :undoing => tab.click("Undo")
    :redoing => tab.click("Redo")
    :clearing => {
      choose(tab, "Start with nothing")
      tab.click("Replace")
    }
    :going_back => choose(tab, "Go back to the agreed version")
  }
}

pub fn says_damaged(tab: BrowserTab) -> Bool { tab.is_visible("The saved texts couldn't be read") }

pub const unsaved_words = "Your changes couldn't be saved"

pub fn says_unsaved(tab: BrowserTab) -> Bool { tab.screen().contains(unsaved_words) }

pub fn dismiss_all(tab: BrowserTab) {
  while tab.count(role(:button, "Dismiss")) > 0 { tab.click(role(:button, "Dismiss")) }
}

// Postal is "[S]" on the screen and "[N]" in storage, which has room again.
pub fn open_after_failed_save() -> BrowserTab {
  tab = open_town("Quay, 1", "[N]")
  tab.set_storage_full(true)
  tab.type("Lines", "[S]")
  tab.set_storage_full(false)
  tab
}
