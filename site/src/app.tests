import test_tabs { BrowserTab, css, open_tab }
import ./helpers { houses, open_town }
import ./rules/region { largest_addresses, street_count }

with test_tabs

test "the first visit draws the example town" {
  tab = open_tab("/")
  expect tab.texts(css(".street h2"))
    == ["Mill Road", "Market Street", "Ferry Lane", "Pippin Close"]
  expect tab.texts(css(".house.overlap")) == ["22", "24"]
  expect tab.texts(css(".house.gap")) == ["42", "44", "47B", "10A"]
}

test "a strip has each side in order, with the district of every house" {
  tab = open_town(
    "Mill, 11, 10A, 10, 9, 2, 1",
    "[North]\nMill, 1 to 10\n[South]\nMill, odd 9 to 11",
  )
  expect tab.texts(css(".odd .house")) == ["1", "9", "11"]
  expect tab.texts(css(".even .house")) == ["2", "10", "10A"]
  expect houses(tab) == [
    "1 Mill: North",
    "2 Mill: North",
    "9 Mill: claimed by North and South",
    "10 Mill: North",
    "10A Mill: no district",
    "11 Mill: South",
  ]
}

test "postal and service districts are separate, and both outlast a reload" {
  tab = open_town("Mill, 1", "[North]\nMill, 1")
  tab.click("Service")
  tab.type("Lines", "[Monday]\nMill, odd")
  expect houses(tab) == ["1 Mill: Monday"]
  tab.reload()
  expect houses(tab) == ["1 Mill: North"]
  tab.click("Service")
  expect tab.value("Lines") == "[Monday]\nMill, odd"
}

test "with no known addresses, the page says where to start" {
  tab = open_town("", "")
  tab.click("List known addresses")
  tab.type("Lines", "4 Quay")
  expect houses(tab) == ["4 Quay: no district"]
}

// It's in 40 districts, and the last street's 50 is left out.
fn open_largest_region() -> BrowserTab {
  var postal = ""
  for street in 0..street_count {
    if street % 15 == 0 { postal.add("[District {street / 15}]\n") }
    postal.add("Road {street}, odd 1 to 21\nRoad {street}, odd 23 to 49\n")
    postal.add("Road {street}, even 2 to {if street == street_count - 1 { 48 } else { 50 }}\n")
  }

  open_town(largest_addresses(), postal)
}

test "the largest region can be searched, linked to its lines and tidied" {
  set_time_limit(180s)
  tab = open_largest_region()
  expect tab.texts(css(".headline")) == ["Assigned: 29,999 of 30,000 addresses."]
  tab.click("Next problem")
  expect tab.name_of(css(".house.chosen")) == "50 Road 599: no district"
  tab.click(css(".reasons .line-link"))
  (line, house) = (tab.bounding_box(css(".margin .current")), tab.bounding_box(css(".chosen")))
  expect tab.texts(css(".margin .current")) == ["1840"]
  expect tab.bounding_box(css(".sheet")).overlaps(line)
  expect tab.bounding_box(css(".streets")).overlaps(house)
  tab.click("Tidy")
  tab.click("Make 1,200 joins")
  expect tab.texts(css(".headline")) == ["Assigned: 29,999 of 30,000 addresses."]
}

test "a long street is drawn a stretch at a time, and follows the address that's looked up" {
  set_time_limit(120s)
  tab = open_town("Long Road, 1 to 403", "[N]\nLong Road, 1 to 402")
  expect tab.texts(css(".stretches button")) == ["1 to 200", "201 to 400", "401 to 403"]
  expect tab.count(css(".house")) == 200
  tab.click("Next problem")
  expect houses(tab) == ["401 Long Road: N", "402 Long Road: N", "403 Long Road: no district"]
  tab.click("201 to 400")
  expect tab.texts(css(".house.chosen")) == ["201"]
}

test "random clicks and keys break nothing" {
  set_time_limit(180s)
  open_tab("/").run_random_steps(80)
}
