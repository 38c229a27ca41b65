import test_tabs { BoundingBox, BrowserTab, css, open_tab }
import ../helpers { open_town }

with test_tabs

test "on a phone nothing overflows, and a picked house's answer is in sight" {
  tab = open_tab("/")
  tab.type("Look up an address", "1 Ferry Lane")
  tab.resize(360, 740)
  expect tab.value("Look up an address") == "1 Ferry Lane"
  tab.click("22 Mill Road: claimed by Riverside and Old Town")
  expect not tab.overflows_horizontally(css("html"))
  answer = tab.bounding_box(css(".verdict"))
  expect 0.0 < answer.y and answer.y + answer.height < 740.0
}

fn is_within(inner: BoundingBox, outer: BoundingBox) -> Bool {
  outer.x <= inner.x
    and inner.x + inner.width <= outer.x + outer.width
    and outer.y <= inner.y
    and inner.y + inner.height <= outer.y + outer.height
}

// Types a known address, and expects to see all of its house and its answer, with no further key.
fn expect_in_sight(tab: BrowserTab, text: Str, address: Str, width: Int, height: Int) {
  tab.type("Look up an address", text)
  window = BoundingBox { x: 0.0, y: 0.0, width: F64(width), height: F64(height) }
  (house, answer) = (tab.bounding_box(css(".chosen")), tab.bounding_box(css(".verdict")))
  panel = tab.bounding_box(css(".dock, aside"))
  expect tab.name_of(css(".chosen")).starts_with("{address}: ")
  expect is_within(house, window) and is_within(house, tab.bounding_box(css(".streets")))
  expect not house.overlaps(panel)
  expect tab.texts(css(".verdict h3")) == [address]
  expect is_within(answer, window) and is_within(answer, panel)
  expect tab.count(css(".floating-panel")) == 0 and not tab.screen().contains("No matches")
}

test "on a phone, a typed address leaves its house and its answer in sight" {
  address = each("1 Mill Road", "13 Mill Road", "47A Mill Road", "2A Pippin Close")
  tab = open_tab("/")
  tab.resize(390, 800)
  expect_in_sight(tab, address, address, 390, 800)
}

test "on a phone, keys in the lookup panel don't move the page" {
  tab = open_tab("/")
  tab.resize(390, 800)
  tab.type("Look up an address", "13 Mill Road")
  house = tab.bounding_box(css(".chosen"))
  for key in ["left", "right", "space", "tab", "tab", "tab"] {
    tab.press(key)
    expect tab.bounding_box(css(".chosen")) == house
  }
}

test "on a phone, a house that's reached from outside the lookup panel is clear of it too" {
  set_time_limit(120s)
  tab = open_tab("/")
  tab.resize(390, 800)
  tab.click("Next problem")
  for key in ["n", "n", "n", "n"] {
    house = tab.bounding_box(css(".chosen"))
    expect 0.0 <= house.y and house.y + house.height <= tab.bounding_box(css(".dock")).y
    tab.press(key)
  }

  tab.click("1 Mill Road: Riverside")
  for _ in 0..20 {
    tab.press("right")
    house = tab.bounding_box(css(".chosen"))
    expect 0.0 <= house.y and house.y + house.height <= tab.bounding_box(css(".dock")).y
  }
}

// "Rd 20 30" is known too, so the last key turns the street to its second, shorter stretch.
test "on a phone, the end of a long street far down the list is in sight" {
  streets = List.filled_by(30, i => "Rd {i}, 1 to {if i == 20 { 300 } else { 10 }}")
  tab = open_town(streets.join("\n"), "[N]\nRd 1, all")
  tab.resize(390, 800)
  expect_in_sight(tab, "Rd 20 300", "300 Rd 20", 390, 800)
}

test "on a phone on its side, the end of a street that's taller than the window is in sight" {
  streets = List.filled_by(40, i => "Rd {i + 1}, 1 to {if i == 0 { 48 } else { 6 }}")
  tab = open_town(streets.join("\n"), "[N]\nRd 1, all\n[S]\nRd 1, odd")
  tab.resize(800, 390)
  expect_in_sight(tab, "48 Rd 1", "48 Rd 1", 800, 390)
}

table Device  | width: Int | height: Int {
  phone       | 390        | 800
  small_phone | 320        | 568
  on_its_side | 800        | 390
  tablet      | 768        | 1024
  laptop      | 1280       | 600
}

// A lane takes one row, and an avenue is taller than the window, and has two stretches.
table Length | houses: Int {
  lane       | 6
  road       | 48
  avenue     | 300
}

// In a long list, only the streets near the window are drawn.
table Town | streets: Int {
  hamlet   | 2
  region   | 40
}

type Place = first | middle | last
data Visit { street: Place, length: Length, house: Place, has_number_last: Bool }

table Place.among(self, count: Int) -> Int {
  :first  | _ => 1
  :middle | _ => count / 2
  :last   | _ => count
}

// Each visit starts from wherever the one before it left the page.
test "on any device, each address that's typed leaves its house and its answer in sight" (
  device: Device,
  town: Town,
  first: Visit,
  second: Visit,
) {
  set_time_limit(120s)
  var lengths = List.filled(town.streets, Length.lane)
  for visit in [first, second] { lengths[visit.street.among(town.streets) - 1] = visit.length }
  streets = List.filled_by(town.streets, i => "Rd {i + 1}, 1 to {lengths[i].houses}")
  tab = open_town(streets.join("\n"), "[N]\nRd 1, all\n[S]\nRd 1, odd\nRd 2, even")
  tab.resize(device.width, device.height)
  for visit in [first, second] {
    street = visit.street.among(town.streets)
    number = visit.house.among(lengths[street - 1].houses)
    address = "{number} Rd {street}"
    text = if visit.has_number_last { "Rd {street} {number}" } else { address }
    expect_in_sight(tab, text, address, device.width, device.height)
  }
}

test "on any device, the sign of unsaved changes stays in sight, and hides nothing" {
  set_time_limit(120s)
  device = each(Device.all)
  tab = open_tab("/")
  tab.resize(device.width, device.height)
  tab.set_storage_full(true)
  tab.press_in("Lines", "space")
  notice = tab.bounding_box(css("div.unsaved"))
  expect not notice.overlaps(tab.bounding_box(css(".toolbar")))
  expect not notice.overlaps(tab.bounding_box(css("main")))
  expect not tab.overflows_horizontally(css("html"))
  expect_in_sight(tab, "2A Pippin Close", "2A Pippin Close", device.width, device.height)
  window = BoundingBox { x: 0.0, y: 0.0, width: F64(device.width), height: F64(device.height) }
  signs = tab.bounding_boxes(css(".unsaved"))
  expect signs.any(sign => is_within(sign, window))
  expect not signs.any(sign => sign.overlaps(tab.bounding_box(css(".verdict"))))
}
