import ./clauses { read_street_line }
import ./survey { survey }
import ./verdict { Address }
import ./worlds { Road, World }

fn given(text: Str, houses: Str, district: Str, addresses: Str = "Mill, 1 to 20, 9A") -> Text {
  register = Register.read(addresses)
  span = read_street_line("Mill, {houses}").numbers.spans[0]
  give(text, register, Gift { street: register.streets[0], houses: span, district })
}

test "an overlap at the end of a range shortens that range" {
  text = "[N]\nMill, odd 1 to 15, except 13\n[S]\nMill, odd 11 to 19"
  expect given(text, "odd 11 to 15", "S") == "[N]\nMill, odd 1 to 9A\n[S]\nMill, odd 11 to 19"
  expect given(text, "11", "N") == "[N]\nMill, odd 1 to 15, except 13\n[S]\nMill, odd 13 to 19"
}

test "a house in the middle of a range becomes an exception, and giving it back undoes that" {
  text = "[N]\nMill, 1 to 20\n[S]\nQuay, 4\n\n[E]"
  moved = given(text, "7", "S")
  expect moved == "[N]\nMill, 1 to 20, except 7\n[S]\nQuay, 4\nMill, 7\n\n[E]"
  expect given(moved, "7", "N") == text
}

test "a gap stretches the range beside it, or else gets a line" {
  expect given("[N]\nMill, odd 1 to 9", "9A", "N") == "[N]\nMill, odd 1 to 9A"
  expect given("[N]\nMill, odd 1 to 9", "11", "N") == "[N]\nMill, odd 1 to 9\nMill, 11"
  expect given("[N]\n[S]", "even 2 to 8", "N") == "[N]\nMill, even 2 to 8\n[S]"
}

test "a range keeps its unbuilt numbers" {
  expect given("[N]\nMill, odd 1 to 99\n[S]", "99", "S", addresses: "Mill, 1, 99")
    == "[N]\nMill, odd 1 to 99, except 99\n[S]\nMill, 99"
}

expect given("[N]\nMill", "7", "N") fails Refusal.unreadable_ranges

test "giving a house or a whole problem away changes just those houses" (world: World, pick: u8) {
  register = Register.read(world.addresses())
  text = "{world.ranges()}\n[north]"
  street = register.streets.first() else return
  problems = survey(street, Sheet.read(text).rules).problems()
  spans = street.houses.map(Span.single) + problems.map(problem => problem.run.span())
  gift = Gift { street, houses: spans[Int(pick) % spans.size], district: "north" }
  Sheet { rules, faults, .. } = Sheet.read(give(text, register, gift))
  expect faults.is_empty()
  for road in Road.all {
    for door in world.known_on(road) {
      house = House.read(door.label()) else panic("a door has a house number")
      is_given = road.name == street.key and gift.houses.has(house)
      expected: List<Text> = if is_given { ["north"] } else { world.claimants(road, door) }
      expect judge(rules, Address { street: road.name, house }).districts().sorted() == expected
    }
  }
}
