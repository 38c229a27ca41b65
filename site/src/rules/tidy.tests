import ./house { House }
import ./verdict { judge }
import ./worlds { Door, Road, World }

fn tidied(text: Str, addresses: Str = "") -> Tidied {
  tidy(text, Register.read(addresses), :touching)
}

test "tidying rewrites only the lines that it joins, and keeps every comment" {
  result = tidied("""
    # Postal
    [North]
      mill road, odd 1-9 # west end
    Quay,  1-4
    Mill Road, odd 11 to 19  # east end
    Mill Road, 21

    """)

  expect result.joins == 2
  expect result.text == """
    # Postal
    [North]
      mill road, odd 1 to 21  # west end
    Quay,  1-4
    # east end

    """
}

test "a joined line keeps all that was typed before its comma" {
  expect tidied("[N]\n\u{a0}Pier: east , 1, 3").text == "[N]\n\u{a0}Pier: east , odd 1 to 3"
}

// These two have to stay within a test's usual limit on work, so don't give them more time.
test "a line that lists 200 houses one by one is tidied at once" {
  listed = List.filled_by(200, i => "{2 * i + 1}").join(", ")
  expect tidied("[N]\nMill, {listed}", addresses: "Mill, 1 to 400").text
    == "[N]\nMill, odd 1 to 399"
}

test "a long list on one line is tidied until no two of its ranges can be joined" {
  (step, order, reach) = (each(1, 2, 4), each(1, 299, 77), each(Reach.all))
  houses = List.filled_by(300, i => "{1 + step * (i * order % 300)}")
  lettered = List.filled_by(each(0, 30, 300), i => "Mill, {1 + step * (i * 7 % 300)}A")
  register = Register.read((houses.map(house => "Mill, {house}") + lettered).join("\n"))
  text = tidy("[N]\nMill, {houses.join(", ")}", register, reach).text
  one_to_a_line = Sheet.read(text).rules[0].numbers.spans.map(span => "Mill, {span.label()}")
  expect tidy("[N]\n{one_to_a_line.join("\n")}", register, reach).joins == 0
}

test "nothing is tidied while a line can't be read" {
  expect tidied("[N]\nMill, 1\nMill, 3\nMill, 5 to") fails Refusal.unreadable_ranges
  expect tidied("[N]\nMill, 1\nMill, 3", addresses: "Mill 1A") fails Refusal.unreadable_addresses
}

test "the read-back notices an address that has gained, lost or changed its district" {
  street = Register.read("Mill, 1 to 3").streets[0]
  before = Sheet.read("[N]\nMill, 1 to 2").rules
  expect agree_on(street, before, Sheet.read("[N]\nMill, 2, 1, 9").rules)
  changed = each("[N]\nMill, 1", "[N]\nMill, 1 to 3", "[S]\nMill, 1 to 2")
  expect not agree_on(street, before, Sheet.read(changed).rules)
}

fn claimants(sheet: Sheet, road: Road, door: Door) -> List<Text> {
  house = House.read(door.label()) else panic("a door has a house number")
  judge(sheet.rules, Address { street: road.name, house }).districts().sorted()
}

test "before and after tidying, every known or claimed number is where a plain model puts it" (
  world: World,
  reach: Reach,
) {
  register = Register.read(world.addresses())
  result = tidy(world.ranges(), register, reach)
  (before, after) = (Sheet.read(world.ranges()), Sheet.read(result.text))
  expect after.faults.is_empty()
  for road in Road.all {
    for door in world.doors() {
      expected = world.claimants(road, door)
      expect claimants(before, road, door) == expected
      needs_the_box = reach == :touching and door.letter == ""
      if world.knows(road, door) or not expected.is_empty() or needs_the_box {
        expect claimants(after, road, door) == expected
      } else {
        expect claimants(after, road, door).size <= 1
      }
    }
  }

  again = tidy(result.text, register, reach)
  expect again.joins == 0 and again.text == result.text
}
