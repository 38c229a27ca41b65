import test_tabs { BrowserTab, css, open_blank_tab, open_tab, wait }
import ../helpers { change_count, move_market_boundary, open_agreed_example, open_town }
import ../rules/region { all_given_to, largest_addresses }

with test_tabs

fn legend(tab: BrowserTab) -> Text { tab.texts(css(".legend span")).join(", ") }

test "the counts leave a disputed address out of both districts" {
  tab = open_tab("/")

  // Riverside has 22 odd and 11 even houses on Mill Road, and 15 on Ferry Lane.
  expect legend(tab)
    == "Riverside, 48, Old Town, 27, Orchard Hill, 28, Claimed twice, 2, Left out, 4"
  expect tab.texts(css(".headline")) == ["Assigned: 103 of 109 addresses."]
  tab.click("Service")
  expect legend(tab)
    == "Monday round, 39, Thursday round, 46, Narrow lorry, 24, Claimed twice, 0, Left out, 0"
  expect tab.texts(css(".headline")) == ["Every known address has exactly one district."]
  expect not tab.is_visible("Next problem")
}

test "Next problem visits each one in turn, and then starts again" {
  tab = open_tab("/")
  for expected in [
    "22 Mill Road", "42 Mill Road", "47B Mill Road", "10A Market Street", "22 Mill Road",
  ] {
    tab.click("Next problem")
    expect tab.texts(css(".verdict h3")) == [expected]
  }
}

test "an unreadable line is pointed out even when its text isn't open" {
  tab = open_town("Quay, 1\nQuay 2", "[N]\nQuay, 1")
  tab.click("Known addresses, line 2")
  expect tab.value("Lines") == "Quay, 1\nQuay 2"
  expect tab.texts(css(".margin .current")) == ["2"]
}

test "the bar's shares and each street's count match the addresses" {
  tab = open_tab("/")
  expect tab.texts(css(".street header span"))
    == ["49 addresses", "31 addresses", "15 addresses", "14 addresses"]
  for i, count in [48, 27, 28, 2, 4] {
    style = tab.attribute(css(".shares div:nth-child({i + 1})"), "style") else ""
    expect style.starts_with("flex-grow: {count};")
  }
}

fn button_for(district: Str) -> Text { "Download the addresses of {district}" }

// The latest download's lines, under its header.
fn listed(tab: BrowserTab) -> List<Text> {
  file = tab.downloads().last() else panic("nothing was downloaded")
  rows = file.text().strip_prefix("\u{feff}Street,Number,District\r\n") else panic("no header")
  rows.lines().map(line => "{line}")
}

fn rows_on(street: Str, numbers: Str, district: Str) -> List<Text> {
  numbers.words().list().map(number => "{street},{number},{district}")
}

fn orchard_hill(market_numbers: Str = "19 21 23 25 27 29 20 22 24 26 28 30") -> List<Text> {
  rows_on("Mill Road", "46 48", "Orchard Hill")
    + rows_on("Market Street", market_numbers, "Orchard Hill")
    + rows_on("Pippin Close", "1 3 5 7 9 11 13 2 2A 4 6 8 10 12", "Orchard Hill")
}

test "a district's button downloads its list, by keyboard too, and saves nothing" {
  tab = open_tab("/")
  tab.focus(button_for("Old Town"))
  tab.press("tab")
  tab.press(each("enter", "space"))
  expect tab.downloads().map(file => file.name) == ["postal-Orchard Hill.csv"]
  expect listed(tab) == orchard_hill() and listed(tab).size == 28
  expect tab.stored_keys(:local).is_empty() and tab.is_disabled("Undo")
}

test "on a small phone, a list is a tap away, and the names and counts can be read" {
  tab = open_blank_tab()
  tab.add_touch_screen()
  tab.resize(320, 568)
  tab.visit("/")
  tab.click("Service")
  tab.tap(button_for("Monday round"))
  expect tab.downloads().map(file => file.name) == ["service-Monday round.csv"]
  odd_side = "1 3 5 7 9 11 13 15 17 19 21 23 25 27 29 35 37 39 41 43 45 47 47A 47B"
  expect listed(tab)
    == rows_on("Mill Road", odd_side, "Monday round")
      + rows_on("Ferry Lane", "1 3 5 7 9 11 15 2 4 6 8 10 12 14 16", "Monday round")
  expect_side_by_side(tab, 3)
  tab.type("Lines", "[{"Llanfairpwllgwyngyll".repeat(3)}]\nMill Road, all")
  expect_side_by_side(tab, 1)
}

// Each district's name, count and button are in that order, apart, and within a phone's width.
fn expect_side_by_side(tab: BrowserTab, districts: Int) {
  boxes = tab.bounding_boxes(css(".districts li > *"))
  expect boxes.size == 3 * districts
  for row in boxes.chunks(3) {
    [name, count, button] = row else panic("a row has three parts")
    expect 0.0 <= name.x and name.x + name.width <= count.x and count.x + count.width <= button.x
    expect button.x + button.width <= 320.0 and name.width >= 150.0 and button.width >= 32.0
  }

  expect not tab.overflows_horizontally(css("html"))
  expect not tab.overflows_horizontally(css(".districts"))
}

test "a district with no addresses has a button too, and a file is named as in the counts" {
  tab = open_town("Quay, 1", "[Côte, East]\n[West]\nQuay, 3 to 9\n[CÔTE,  EAST]\nQUAY, 1")
  tab.click(button_for("Côte, East"))
  expect listed(tab) == ["Quay,1,\"Côte, East\""]
  tab.click(button_for("West"))
  expect listed(tab).is_empty()
  expect tab.downloads().map(file => file.name) == ["postal-Côte, East.csv", "postal-West.csv"]
}

test "a list leaves out an address that's claimed twice, and the page says so" {
  (district, count) = each(("Riverside", 48), ("Old Town", 27))
  tab = open_tab("/")
  tab.click(button_for("Orchard Hill"))
  expect tab.count(css(".toast")) == 0
  tab.click(button_for(district))
  expect listed(tab).size == count
  expect not listed(tab)
    .any(row => row.starts_with("Mill Road,22,") or row.starts_with("Mill Road,24,"))
  wait(10s)
  expect tab.is_visible(
    "The list for {district} leaves out 2 addresses that another district claims too. "
      + "The first is 22 Mill Road."
  )
}

test "a list isn't silently empty when its one address is claimed twice" {
  tab = open_town("Quay, 1 to 2", "[N]\nQuay, 1\n[S]\nQuay, 1 to 2\n[W]\nQuay, 2")
  tab.click(button_for("N"))
  expect listed(tab).is_empty()
  expect tab.is_visible(
    "The list for N leaves out 1 address that another district claims too. It's 1 Quay."
  )
}

test "an unreadable line stops a list, unless it's in the other kind of district" {
  set_time_limit(120s)
  (title, reason) = each(
    ("Postal", "Mend the lines that can't be read first"),
    ("Known addresses", "Mend the known addresses that can't be read first"),
    ("Service", ""),
  )
  tab = open_tab("/")
  tab.click(title)
  tab.paste("Lines", "\nMill Road, 1 to\n")
  expect tab.count(css(".unreadable")) == 1
  tab.click("Postal")
  tab.click(button_for("Orchard Hill"))
  if title == "Service" {
    expect listed(tab) == orchard_hill()
  } else {
    expect tab.downloads().is_empty() and tab.has_text(css(".toast"), reason)
  }
}

test "a list is of the texts as they are now, and leaves the agreed version alone" {
  tab = open_agreed_example()
  move_market_boundary(tab)
  before = all_saved(tab)
  tab.click(button_for("Orchard Hill"))
  expect listed(tab) == orchard_hill(market_numbers: "23 25 27 29 24 26 28 30")
  expect all_saved(tab) == before and before.size == 2
  expect change_count(tab) == "4 changes"
  tab.reload()
  expect change_count(tab) == "4 changes"
}

fn all_saved(tab: BrowserTab) -> List<(Text, Text?)> {
  tab.stored_keys(:local).map(key => (key, tab.stored(:local, key)))
}

test "a list can have 30,000 addresses" {
  set_time_limit(180s)
  tab = open_town(largest_addresses(), all_given_to("North"))
  tab.click(button_for("North"))
  rows = listed(tab)
  expect rows.size == 30_000
  expect (rows[24], rows[25], rows[29_999])
    == ("Road 0,49,North", "Road 0,2,North", "Road 599,50,North")
}
