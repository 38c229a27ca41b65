import test_tabs { BrowserTab, css, open_tab }
import ../helpers {
  change_count, choose, move_market_boundary, open_agreed_example, open_town, rework_mill_road,
  rewrite,
}
import ../rules/region { all_given_to, largest_addresses }

with test_tabs

fn open_list(tab: BrowserTab) { tab.click(css(".change-count > button")) }

fn gains(tab: BrowserTab) -> Text {
  tab.texts(css(".balances tbody td")).filter(it => it != "").join(", ")
}

// Each street's name, and then its entries.
fn listed(tab: BrowserTab) -> Text { tab.texts(css(".change-list h3, .entry > *")).join(" | ") }

fn exported(tab: BrowserTab) -> List<Text> {
  choose(tab, "Export the changes")
  file = tab.downloads().last() else panic("a file is downloaded")
  file.text().lines().map(line => line.trim_prefix("\u{feff}"))
}

const header = "Street,Number,Change,District before,Problem before,District now,Problem now"

test "a moved boundary has an entry for each side, which looks up its first house" {
  tab = open_agreed_example()
  move_market_boundary(tab)
  open_list(tab)
  expect gains(tab) == "Old Town, 4, 0, Orchard Hill, 0, 4"
  moved = "Moved | 2 addresses | Was in Orchard Hill. Now in Old Town."
  expect listed(tab) == "Market Street | odd 19 to 21 | {moved} | even 20 to 22 | {moved}"
  tab.click(css(".entry", showing: "even 20 to 22"))
  expect tab.count(css("dialog")) == 0 and tab.texts(css(".verdict h3")) == ["20 Market Street"]
}

test "each kind of change is listed and exported" {
  set_time_limit(120s)
  tab = open_agreed_example()
  expect exported(tab) == [header]
  rework_mill_road(tab)
  expect exported(tab) == [
    header,
    "Mill Road,3A,New,,,Riverside,",
    "Mill Road,10A,Removed,Riverside,,,",
    "Mill Road,13,Unsettled,Old Town,,,claimed by Old Town and Orchard Hill",
    "Mill Road,22,Settled,,claimed by Riverside and Old Town,Old Town,",
    "Mill Road,24,Settled,,claimed by Riverside and Old Town,Old Town,",
    "Mill Road,40,Unsettled,Old Town,,,no district",
    "Mill Road,49,New,,,,no district",
  ]

  open_list(tab)
  expect gains(tab) == "Riverside, 1, 1, Old Town, 2, 2"
  expect listed(tab)
    == [
      "Mill Road",
      "3A | New | 1 address | Was not known. Now in Riverside.",
      "10A | Removed | 1 address | Was in Riverside. Now not known.",
      "13 | Unsettled | 1 address | Was in Old Town. Now claimed by Old Town and Orchard Hill.",
      "even 22 to 24 | Settled | 2 addresses | Was claimed by Riverside and Old Town. Now in Old Town.",
      "40 | Unsettled | 1 address | Was in Old Town. Now in no district.",
      "49 | New | 1 address | Was not known. Now in no district.",
    ].join(" | ")

  tab.click("Export the changes")
  expect tab.downloads()[2].name == "postal-changes.csv"
    and tab.downloads()[2] == tab.downloads()[1]
}

test "a renamed district is another district, and a third claimant moves nothing" {
  set_time_limit(120s)
  tab = open_agreed_example()
  rewrite(tab, "[Orchard Hill]", "[Orchard]")
  open_list(tab)
  expect change_count(tab) == "28 changes" and gains(tab) == "Orchard, 28, 0, Orchard Hill, 0, 28"
  expect tab.texts(css(".entry .badge")) == ["Moved", "Moved", "Moved", "Moved", "Moved"]
  tab.click("Close")
  tab.click("Undo")
  rewrite(tab, "even 46 to 48", "even 46 to 48, 22")
  open_list(tab)
  expect gains(tab) == "" and tab.is_visible("No district gained or lost any.")
  expect listed(tab)
    == "Mill Road | 22 | Unsettled | 1 address | Was claimed by Riverside and Old Town. "
      + "Now claimed by Riverside, Old Town and Orchard Hill."
}

test "an unreadable line closes the list, and the export refuses" {
  set_time_limit(120s)
  tab = open_agreed_example()
  move_market_boundary(tab)
  open_list(tab)
  other = open_tab("/")
  rewrite(other, "23 to 30", "23 to")
  expect tab.count(css("dialog")) == 0
  choose(tab, "Export the changes")
  expect tab.downloads().is_empty() and tab.screen().contains("Mend the lines that can't be read")
  rewrite(other, "23 to", "23 to 30")
  expect change_count(tab) == "4 changes" and tab.count(css("dialog")) == 0
}

test "an entry finds its removed house, even if that could be read as a known one" {
  tab = open_town("Avenue 5, 7\n7 Avenue, 5", "[N]\nAvenue 5, all")
  choose(tab, "Mark as agreed")
  tab.click("Known addresses")
  rewrite(tab, "Avenue 5, 7\n", "")
  open_list(tab)
  tab.click(css(".entry"))
  expect tab.texts(css(".verdict h3, .was"))
    == ["7 Avenue 5", "In the agreed version, it was in N."]
}

test "in any window the list fits, and choosing an entry leaves its house and answer in sight" {
  set_time_limit(120s)
  (width, height) = each((320, 568), (390, 800), (800, 390), (1280, 600), (1000, 450))
  tab = open_agreed_example()
  rework_mill_road(tab)
  tab.resize(width, height)
  open_list(tab)
  expect not tab.overflows_horizontally(css("html"))
    and not tab.overflows_horizontally(css(".scroller"))
  expect not tab.overflows_horizontally(css(".balances"))
  close = tab.bounding_box("Close")
  expect close.y + close.height <= F64(height) and close.x + close.width <= F64(width)
  tab.click("Close")
  for range in ["3A", "13", "10A", "even 22 to 24"] {
    open_list(tab)
    tab.click(css(".entry", showing: range))
    (panel, answer) = (tab.bounding_box(css(".dock, aside")), tab.bounding_box(css(".verdict")))
    expect panel.y <= answer.y and answer.y + answer.height <= F64(height)

    // A removed house isn't drawn.
    if range == "10A" { continue }
    house = tab.bounding_box(css(".chosen"))
    expect 0.0 <= house.y and house.y + house.height <= F64(height) and not house.overlaps(panel)
  }
}

test "30,000 changes are listed and exported, and outlast a copy that can't be saved" {
  set_time_limit(180s)
  tab = open_town(largest_addresses(), all_given_to("North"))
  choose(tab, "Mark as agreed")
  rewrite(tab, "[North]", "[South]")
  rows = exported(tab)
  expect rows.size == 30_001 and rows[30_000] == "Road 599,50,Moved,North,,South,"
  open_list(tab)
  expect gains(tab) == "South, 30,000, 0, North, 0, 30,000"
  expect listed(tab).starts_with("Road 0 | odd 1 to 49 | Moved | 25 addresses")
  tab.scroll_by(css(".scroller"), 0, 1_000_000)
  expect tab.texts(css(".change-list h3")).last() == "Road 599"
  tab.click("Close")
  tab.set_storage_full(true)
  choose(tab, "Mark as agreed")
  tab.click("Replace")
  expect tab.is_visible("The browser couldn't save the agreed version, so nothing has changed.")
  expect change_count(tab) == "30,000 changes"
  tab.reload()
  expect change_count(tab) == "30,000 changes"
}
