import test_tabs { css, open_tab }
import ./helpers { houses, open_town }

with test_tabs

test "the first visit draws the example town" {
  tab = open_tab("/")
  expect tab.texts(css(".street h2"))
    == ["Mill Road", "Market Street", "Ferry Lane", "Pippin Close"]
  expect tab.texts(css(".house.overlap")) == ["22", "24"]
  expect tab.texts(css(".house.gap")) == ["42", "44", "47B", "10A"]
}

test "a strip has each side in order, with the district of every house" {
  tab = open_town(
    "Mill, 11, 10A, 10, 9, 2, 1",
    "[North]\nMill, 1 to 10\n[South]\nMill, odd 9 to 11",
  )
  expect tab.texts(css(".odd .house")) == ["1", "9", "11"]
  expect tab.texts(css(".even .house")) == ["2", "10", "10A"]
  expect houses(tab) == [
    "1 Mill: North",
    "2 Mill: North",
    "9 Mill: claimed by North and South",
    "10 Mill: North",
    "10A Mill: no district",
    "11 Mill: South",
  ]
}

test "postal and service districts are separate, and both outlast a reload" {
  tab = open_town("Mill, 1", "[North]\nMill, 1")
  tab.click("Service")
  tab.type("Lines", "[Monday]\nMill, odd")
  expect houses(tab) == ["1 Mill: Monday"]
  tab.reload()
  expect houses(tab) == ["1 Mill: North"]
  tab.click("Service")
  expect tab.value("Lines") == "[Monday]\nMill, odd"
}

test "a second tab follows the first, and neither loses the other's work" {
  first = open_town("Mill, 1", "[North]\nMill, 1")
  second = open_tab("/")
  second.click("Known addresses")
  first.type("Lines", "[South]\nMill, all")
  second.type("Lines", "Mill, 2")
  expect houses(first) == ["2 Mill: South"] and houses(second) == ["2 Mill: South"]
  first.click("Known addresses")
  expect first.value("Lines") == "Mill, 2"
}

test "typing still works when the browser can't save" {
  tab = open_town("Mill, 1", "[North]\nMill, 1")
  tab.set_storage_full(true)
  tab.type("Lines", "[South]\nMill, 1")
  expect houses(tab) == ["1 Mill: South"]
}

test "with no known addresses, the page says where to start" {
  tab = open_town("", "")
  tab.click("List known addresses")
  tab.type("Lines", "4 Quay")
  expect houses(tab) == ["4 Quay: no district"]
}
