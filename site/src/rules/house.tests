test "9 precedes 10, and 10A precedes 11" {
  houses = ["11", "10B", "100", "10", "9", "10a", "2", "10A"].filter_map(House.read)
  expect in_order(houses).map(house => house.label()) == ["2", "9", "10", "10A", "10B", "11", "100"]
}

test "a house's label reads back as that house" (house: House) {
  expect House.read(house.label()) == house
}

test "other text isn't a house number" {
  expect House.read(each("", "A", "12AB", "-3", "+3", "1.5", "12é", "1 2", "100000")) is none
  expect House.read("9".repeat(30)) is none
}

expect House.read("99999z") == House { number: 99_999, suffix: 26 }
expect House.read("007") == House { number: 7 }
