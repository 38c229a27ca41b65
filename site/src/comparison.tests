import test_tabs { BrowserTab, css, open_tab }
import ./example
import ./helpers {
  all_texts, answer, change_count, choose, move_market_boundary, open_agreed_example, open_town,
  rework_mill_road, rewrite,
}

with test_tabs

fn marked(tab: BrowserTab) -> List<Text> { tab.texts(css(".house:has(.change-mark)")) }

type Harmless = nothing | tidy | bold_tidy | capitals | reorder | unbuilt

test "an edit that moves no known address is no change" {
  set_time_limit(120s)
  tab = open_agreed_example()
  made = each(Harmless.all)
  match made {
    :nothing => {}
    :tidy | :bold_tidy => {
      tab.click("Tidy")
      if made == :bold_tidy {
        tab.click("Also join across numbers that have no known house")
      }

      tab.click(css("dialog .primary"))
    }
    :capitals => rewrite(tab, "[Riverside]", "[RIVERSIDE]")
    :reorder => {
      [title, riverside, old_town, orchard] =
        example.postal.split_text("\n\n").list() else panic("it has four parts")
      rewrite(tab, example.postal, [title, old_town, riverside, orchard].join("\n\n"))
    }
    :unbuilt => rewrite(tab, "odd 1 to 15", "odd 1 to 99")
  }

  expect (tab.value("Lines") == example.postal) == (made == :nothing)
  expect tab.texts(css(".change-count")) == ["No changes since the version agreed on Mar 1, 2027."]
  expect marked(tab).is_empty()
  choose(tab, "Export the changes")
  expect tab.downloads()[0].text().lines().size == 1
}

test "a moved boundary is counted, marked and explained, after a reload and in a second tab too" {
  set_time_limit(120s)
  first = open_agreed_example()
  second = open_tab("/")
  move_market_boundary(first)
  first.reload()
  for tab in [first, second] {
    expect change_count(tab) == "4 changes" and marked(tab) == ["19", "20", "21", "22"]
    expect tab.is_visible("20 Market Street: Old Town, changed")
    expect answer(tab, "20 Market Street")
      == "is in Old Town. In the agreed version, it was in Orchard Hill."
    expect answer(tab, "18 Market Street") == "is in Old Town."
    tab.click("Service")
    expect change_count(tab) == "No changes" and marked(tab).is_empty()
  }
}

test "the lookup says what any changed address was, even one that's been removed" {
  set_time_limit(120s)
  tab = open_agreed_example()
  rework_mill_road(tab)
  expect change_count(tab) == "7 changes" and marked(tab) == ["3A", "13", "22", "24", "40", "49"]
  expect answer(tab, "10A Mill Road")
    == "isn't a known address. It would be in Riverside. In the agreed version, it was in Riverside."
  expect answer(tab, "3A Mill Road").ends_with("it wasn't a known address.")
  expect answer(tab, "22 Mill Road").ends_with("it was claimed by Riverside and Old Town.")
  rewrite(tab, "even 22 to 38", "even 22 to 42")
  expect answer(tab, "42 Mill Road").ends_with("it was in no district.")
  tab.click("Service")
  expect change_count(tab) == "3 changes"
}

test "no change shows beside an unreadable line, unless that's in the other kind's ranges" {
  set_time_limit(120s)
  title = each("Postal", "Known addresses", "Service")
  tab = open_agreed_example()
  move_market_boundary(tab)
  tab.click(title)
  sound = tab.value("Lines")
  rewrite(tab, sound, sound + "Mill Road, 1 to")
  tab.click("Postal")
  if title != "Service" {
    expect change_count(tab) == "" and marked(tab).is_empty()
    expect answer(tab, "20 Market Street") == "is in Old Town."
    tab.click(css(".change-count .link"))
    expect tab.texts(css(".margin .current")) == ["{sound.count("\n") + 1}"]
    rewrite(tab, sound + "Mill Road, 1 to", sound)
  }

  expect change_count(tab) == "4 changes" and marked(tab).size == 4
}

test "starting with nothing removes every address, and forgetting leaves no trace" {
  set_time_limit(120s)
  tab = open_agreed_example()
  choose(tab, "Start with nothing")
  tab.click("Replace")
  expect change_count(tab) == "109 changes"
  choose(tab, "Go back to the agreed version")
  expect change_count(tab) == "No changes"
  tab.click("Undo")
  expect change_count(tab) == "109 changes"
  tab.reload()
  for item in ["Mark as agreed", "Forget the agreed version"] {
    choose(tab, item)
    tab.click("Cancel")
  }

  expect change_count(tab) == "109 changes" and all_texts(tab) == ["", "", ""]
  tab.type("Lines", "Quay, 1")
  expect marked(tab) == ["1"]
  choose(tab, "Forget the agreed version")
  tab.click("Forget")
  expect tab.count(css(".change-count")) == 0 and marked(tab).is_empty()
  tab.click("Undo")
  expect tab.count(css(".change-count")) == 0
}

test "texts that were saved before there were agreed versions open with none" {
  tab = open_town("Quay, 1", "[N]\nQuay, 1")
  expect tab.is_visible("1 Quay: N") and tab.count(css(".change-count, .change-mark")) == 0
}

test "with a bad line in both the ranges and the known addresses, the ranges' is named first" {
  set_time_limit(120s)
  tab = open_town("Quay, 1 to 4", "[N]\nQuay, all")
  choose(tab, "Mark as agreed")
  rewrite(tab, "Quay, all", "Quay, all\nQuay, 1 to")
  tab.click("Known addresses")
  rewrite(tab, "1 to 4", "1 to 4\nQuay 9")
  expect tab.texts(css(".unreadable .link")) == ["Postal, line 3", "Known addresses, line 2"]
  expect tab.has_text(css(".change-count"), "Postal, line 3 has to be mended")
  choose(tab, "Mark as agreed")
  expect tab.is_visible("Postal, line 3 can't be read, so nothing was marked as agreed.")
  choose(tab, "Export postal districts as CSV")
  expect tab.screen().contains("Mend the lines that can't be read first")
  tab.type("Look up an address", "1 Quay")
  expect tab.texts(css(".caution button")) == ["Line 3"]
  tab.type("Look up an address", "9 Quay")
  expect tab.texts(css(".caution button")) == ["Line 3", "Known addresses, line 2"]
  tab.click("Service")
  expect tab.has_text(css(".change-count"), "Known addresses, line 2 has to be mended")
}

test "a removed house is only found if its number is typed in one piece" {
  tab = open_agreed_example()
  tab.click("Known addresses")
  rewrite(tab, "10A, 47A", "47A")
  expect answer(tab, "10A Mill Road").ends_with("In the agreed version, it was in Riverside.")
  expect answer(tab, "10 A Mill Road") == "isn't a known address, and no district claims it."
}
