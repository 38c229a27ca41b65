import ./worlds { Road, World }

fn summary(register: Register) -> List<Text> {
  register.streets.map(
    street => "{street.name}: {street.houses.map(house => house.label()).join(" ")}"
  )
}

test "ranges and single addresses gather into streets, in order and once each" {
  register = Register.read("""
    Mill Road, odd 7 to 13B, 10A, except 11
    2 Quay  # the old customs house
    mill road, even 8A to 12, 9
    10 MILL ROAD
    """)

  expect summary(register) == ["Mill Road: 7 8A 9 10 10A 12 13 13B", "Quay: 2"]
  expect register.faults.is_empty()
  expect register.knows(Address { street: "quay", house: House { number: 2 } })
  expect not register.knows(Address { street: "mill road", house: House { number: 2 } })
}

test "a range within one number lists each of its letters" {
  expect summary(Register.read("Mill, 10A to 10D, 12 to 12C, except 12B\nQuay, 1Y to 2B"))
    == ["Mill: 10A 10B 10C 10D 12 12A 12C", "Quay: 1Y 2 2B"]
}

expect summary(Register.read("12\u{a0}Mill Road")) == ["Mill Road: 12"]

test "every kind of space serves wherever a plain one does" {
  spaces = List.filled_by(0x3001, point => Char(point)).filter(c => c.is_space() and c != '\n')
  line = each(" 12A Mill Road ", "Mill Road , odd 1 to 5 , except 3 # 7", "12 ", "12-14 Mill Road")
  plain = Register.read(line)
  for space in spaces {
    spaced = Register.read(line.replace(" ", "{space}"))
    expect spaced.streets.map(it => (it.key, it.houses))
      == plain.streets.map(it => (it.key, it.houses))
    expect spaced.faults.size == plain.faults.size
  }
}

test "a line that can't be read adds nothing" {
  register = Register.read("Quay\n12\nQuay, all\nQuay, 1 to 90000\nLane, 4")
  expect summary(register) == ["Lane: 4"]
  expect register.faults.map(fault => fault.line) == [1, 2, 3, 4]
}

test "a street with a square bracket is refused, since no line of ranges could name it" {
  register = Register.read(each("Mill [old], 7", "7 Mill [old]", "7 Mill]", "[Mill, 7"))
  expect register.streets.is_empty()
  expect register.faults.map(fault => fault.mistake.message)
    == ["Square brackets are for districts, so use round ones in a street's name."]
}

test "a line with a comma in a large number lists nothing" {
  register = Register.read("Mill Road, {each("1,200", "1,200A", "101,103")}")
  expect register.streets.is_empty() and register.faults.map(fault => fault.line) == [1]
}

test "other commas between digits do no harm" {
  (line, listed) = each(
    ("Mill Road, 1,3,5", "Mill Road: 1 3 5"),
    ("Mill Road, 1001,1003", "Mill Road: 1001 1003"),
    ("Route 9,100 to 102", "Route 9: 100 101 102"),
    ("Mill Road, 7  # 1,200 homes", "Mill Road: 7"),
  )

  expect summary(Register.read(line)) == [listed]
}

test "a street has up to 2,000 addresses" {
  register = Register.read("Quay, odd 1 to 3999\nQuay, 3999\nQuay, 2")
  expect register.streets[0].houses.size == 2000
  expect register.faults.map(fault => fault.line) == [3]
}

test "there are up to 30,000 addresses" {
  register = Register.read(List.filled_by(16, n => "Street {n}, 1 to 2000").join("\n"))
  expect register.streets.size == 15
  expect register.faults.map(fault => fault.line) == [16]
}

test "the known addresses are the ones that a plain model lists, in its order" (world: World) {
  register = Register.read(world.addresses())
  expect register.faults.is_empty()
  for road in Road.all {
    houses = register.streets.filter(it => it.key == road.name).flat_map(it => it.houses)
    expect houses.map(house => house.label()) == world.known_on(road).map(door => door.label())
  }
}
