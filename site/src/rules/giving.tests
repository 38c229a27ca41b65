import ./clauses { read_street_line }
import ./survey { survey }
import ./verdict { Address }
import ./worlds { District, Door, Road, World }

fn given(text: Str, houses: Str, district: Str, addresses: Str = "Mill, 1 to 20, 9A") -> Text {
  register = Register.read(addresses)
  span = read_street_line("Mill, {houses}").numbers.spans[0]
  give(text, register, Gift { street: register.streets[0], houses: span, district })
}

test "an overlap at the end of a range shortens that range" {
  text = "[N]\nMill, odd 1 to 15, except 13\n[S]\nMill, odd 11 to 19"
  expect given(text, "odd 11 to 15", "S") == "[N]\nMill, odd 1 to 9A\n[S]\nMill, odd 11 to 19"
  expect given(text, "11", "N") == "[N]\nMill, odd 1 to 15, except 13\n[S]\nMill, odd 13 to 19"
}

test "a house in the middle of a range becomes an exception, and giving it back undoes that" {
  text = "[N]\nMill, 1 to 20\n[S]\nQuay, 4\n\n[E]"
  moved = given(text, "7", "S")
  expect moved == "[N]\nMill, 1 to 20, except 7\n[S]\nQuay, 4\nMill, 7\n\n[E]"
  expect given(moved, "7", "N") == text
}

test "a gap stretches the range beside it, or else gets a line" {
  expect given("[N]\nMill, odd 1 to 9", "9A", "N") == "[N]\nMill, odd 1 to 9A"
  expect given("[N]\nMill, odd 1 to 9", "11", "N") == "[N]\nMill, odd 1 to 9\nMill, 11"
  expect given("[N]\n[S]", "even 2 to 8", "N") == "[N]\nMill, even 2 to 8\n[S]"
}

test "a range keeps its unbuilt numbers" {
  expect given("[N]\nMill, odd 1 to 99\n[S]", "99", "S", addresses: "Mill, 1, 99")
    == "[N]\nMill, odd 1 to 99, except 99\n[S]\nMill, 99"
  end = each("1", "4")
  expect given("[N]\nMill, 1 to 4\n[S]", end, "S", addresses: "Mill, 1, 4")
    == "[N]\nMill, 1 to 4, except {end}\n[S]\nMill, {end}"
}

test "giving one side away leaves a range its other side, even if nothing is built there" {
  text = "[N]\nMill, 1 to 99\n[S]\nMill, odd"
  expect given(text, "odd 1 to 99", "S", addresses: "Mill, odd 1 to 99")
    == "[N]\nMill, 1 to 99, except odd 1 to 99\n[S]\nMill, odd"
  expect given(text, "odd 11 to 99", "S", addresses: "Mill, 1 to 10, odd 11 to 99")
    == "[N]\nMill, 1 to 99, except odd 11 to 99\n[S]\nMill, odd"
}

test "a district that loses a range loses its unbuilt numbers too, whichever line has them" {
  text = "[N]\nMill, odd 1 to 15\n[S]\nMill, 1, 15\nMill, odd 5 to 9"
  expect given(text, "odd 1 to 15", "N", addresses: "Mill, 1, 15") == "[N]\nMill, odd 1 to 15\n[S]"
}

test "the unbuilt numbers that one district loses go to the other" {
  expect given(
    "[N]\nMill, odd 1 to 99\n[S]\nMill, 1\nMill, 99",
    "odd 1 to 99",
    "S",
    addresses: "Mill, 1, 99",
  ) == "[N]\n[S]\nMill, odd 1 to 99\nMill, 99"
}

test "a range keeps an unbuilt number next door to the gift" {
  (text, addresses) = ("[N]\nMill, 1 to 20\n[S]", "Mill, 1, 3 to 18, 20")
  end = each("1", "20")
  expect given(text, end, "S", addresses: addresses)
    == "[N]\nMill, 1 to 20, except {end}\n[S]\nMill, {end}"
}

test "a gift that no line could say is refused" {
  street = Street("Mill [old]", [House { number: 7 }])
  gift = Gift { street, houses: Span.single(street.houses[0]), district: "N" }
  expect give("[N]", Register { streets: [street] }, gift) fails Refusal.would_move_an_address
  expect given("[N]\nMill, 7", "7", "S") fails Refusal.would_move_an_address
}

expect given("[N]\nMill", "7", "N") fails Refusal.unreadable_ranges

test "giving a house or a whole problem away changes just those houses" (
  world: World,
  district: District,
  pick: u8,
) {
  register = Register.read(world.addresses())
  text = "[{district.name}]\n{world.ranges()}"
  street = register.streets.first() else return
  problems = survey(street, Sheet.read(text).rules).problems()
  picked = Span.single(street.houses[Int(pick) % street.houses.size])
  for houses in [picked] + problems.map(problem => problem.run.span()) {
    gift = Gift { street, houses, district: district.name }

    // A new line goes after the district's last one, or under a later heading.
    sheet = Sheet.read(
      give(if pick % 2 == 0 { text } else { "{text}\n[{district.name}]" }, register, gift)
    )
    expect sheet.faults.is_empty()
    for road in Road.all {
      for door in world.doors() { expect_fair(gift, world, road, door, sheet) }
    }
  }
}

fn expect_fair(gift: Gift, world: World, road: Road, door: Door, sheet: Sheet) {
  house = House.read(door.label()) else panic("a door has a house number")
  before = world.claimants(road, door)
  after = judge(sheet.rules, Address { street: road.name, house }).districts().sorted()
  (from, to) = (gift.houses.from.number, gift.houses.to.number)
  is_next_door = from - 2 <= door.number <= from or to <= door.number <= to + 2
  if road.name != gift.street.key {
    expect after == before
  } else if world.knows(road, door) {
    expect after == if gift.houses.has(house) { [gift.district] } else { before }
  } else if gift.houses.has(house) {
    expect after == [gift.district] or (after.is_empty() and door.letter != "")
  } else if door.letter == "" or not is_next_door {
    expect after == before or (before.is_empty() and after == [gift.district])
  }
}

test "settling a problem makes no overlap, and touches no district that it doesn't name" (
  world: World,
  district: District,
) {
  register = Register.read(world.addresses())
  text = "[{district.name}]\n{world.ranges()}"
  street = register.streets.first() else return
  road = Road.from_name(street.key) else panic("a street is one of the roads")
  for problem in survey(street, Sheet.read(text).rules).problems() {
    gift = Gift { street, houses: problem.run.span(), district: district.name }
    rules = Sheet.read(give(text, register, gift)).rules
    named = problem.run.verdict.districts() + [gift.district]
    for door in world.doors() {
      house = House.read(door.label()) else panic("a door has a house number")
      before = world.claimants(road, door)
      after = judge(rules, street.address(house)).districts().sorted()
      expect after.size <= 1 or (after.all(it => before.has(it)) and not gift.houses.has(house))
      expect after.filter(it => not named.has(it)) == before.filter(it => not named.has(it))
    }
  }
}
