import test_tabs { BoundingBox, BrowserTab, css, open_tab }
import ../helpers { open_town }

with test_tabs

test "on a phone nothing overflows, and a picked house's answer is in sight" {
  tab = open_tab("/")
  tab.type("Look up an address", "1 Ferry Lane")
  tab.resize(360, 740)
  expect tab.value("Look up an address") == "1 Ferry Lane"
  tab.click("22 Mill Road: claimed by Riverside and Old Town")
  expect not tab.overflows_horizontally(css("html"))
  answer = tab.bounding_box(css(".verdict"))
  expect 0.0 < answer.y and answer.y + answer.height < 740.0
}

fn is_within(inner: BoundingBox, outer: BoundingBox) -> Bool {
  outer.x <= inner.x
    and inner.x + inner.width <= outer.x + outer.width
    and outer.y <= inner.y
    and inner.y + inner.height <= outer.y + outer.height
}

// Types a known address, and expects to see all of its house and its answer, with no further key.
fn expect_in_sight(tab: BrowserTab, text: Str, address: Str, width: Int, height: Int) {
  tab.type("Look up an address", text)
  window = BoundingBox { x: 0.0, y: 0.0, width: F64(width), height: F64(height) }
  (house, answer) = (tab.bounding_box(css(".chosen")), tab.bounding_box(css(".verdict")))
  panel = tab.bounding_box(css(".dock, aside"))
  expect tab.name_of(css(".chosen")).starts_with("{address}: ")
  expect is_within(house, window) and is_within(house, tab.bounding_box(css(".streets")))
  expect not house.overlaps(panel)
  expect tab.texts(css(".verdict h3")) == [address]
  expect is_within(answer, window) and is_within(answer, panel)
  expect tab.count(css(".floating-panel")) == 0 and not tab.screen().contains("No matches")
}

test "on a phone, a typed address leaves its house and its answer in sight" {
  address = each("1 Mill Road", "13 Mill Road", "47A Mill Road", "2A Pippin Close")
  tab = open_tab("/")
  tab.resize(390, 800)
  expect_in_sight(tab, address, address, 390, 800)
}

test "on a phone, keys in the lookup panel don't move the page" {
  tab = open_tab("/")
  tab.resize(390, 800)
  tab.type("Look up an address", "13 Mill Road")
  house = tab.bounding_box(css(".chosen"))
  for key in ["left", "right", "space", "tab", "tab", "tab"] {
    tab.press(key)
    expect tab.bounding_box(css(".chosen")) == house
  }
}

test "on a phone, a house that's reached from outside the lookup panel is clear of it too" {
  tab = open_tab("/")
  tab.resize(390, 800)
  tab.click("Next problem")
  for key in ["n", "n", "n", "n"] {
    house = tab.bounding_box(css(".chosen"))
    expect 0.0 <= house.y and house.y + house.height <= tab.bounding_box(css(".dock")).y
    tab.press(key)
  }

  tab.click("1 Mill Road: Riverside")
  for _ in 0..20 {
    tab.press("right")
    house = tab.bounding_box(css(".chosen"))
    expect 0.0 <= house.y and house.y + house.height <= tab.bounding_box(css(".dock")).y
  }
}

// "Rd 20 30" is known too, so the last key turns the street to its second, shorter stretch.
test "on a phone, the end of a long street far down the list is in sight" {
  streets = List.filled_by(30, i => "Rd {i}, 1 to {if i == 20 { 300 } else { 10 }}")
  tab = open_town(streets.join("\n"), "[N]\nRd 1, all")
  tab.resize(390, 800)
  expect_in_sight(tab, "Rd 20 300", "300 Rd 20", 390, 800)
}

table Device  | width: Int | height: Int {
  phone       | 390        | 800
  small_phone | 320        | 568
  on_its_side | 800        | 390
  tablet      | 768        | 1024
  laptop      | 1280       | 600
}

// A lane takes one row, and an avenue is taller than the window, and has two stretches.
table Length | houses: Int {
  lane       | 6
  road       | 48
  avenue     | 300
}

type Town = List<Length> where 1 <= it.size <= 12
data Visit { street: u8, house: u8, counts_from_end: Bool, has_number_last: Bool }

// Each visit starts from wherever the one before it left the page.
test "on any device, each address that's typed leaves its house and its answer in sight" (
  device: Device,
  town: Town,
  first: Visit,
  second: Visit,
) {
  set_time_limit(120s)
  streets = List.filled_by(town.size, i => "{Char('A' + u8(i))} St")
  tab = open_town(
    List.filled_by(town.size, i => "{streets[i]}, 1 to {town[i].houses}").join("\n"),
    "[N]\nA St, all\n[S]\nA St, odd\nB St, even",
  )
  tab.resize(device.width, device.height)
  for visit in [first, second] {
    index = Int(visit.street) % town.size
    skipped = Int(visit.house) % town[index].houses
    number = if visit.counts_from_end { town[index].houses - skipped } else { 1 + skipped }
    address = "{number} {streets[index]}"
    text = if visit.has_number_last { "{streets[index]} {number}" } else { address }
    expect_in_sight(tab, text, address, device.width, device.height)
  }
}
