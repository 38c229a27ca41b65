import ./refusal { Refusal }
import ./revisions { Revision, surveys_of }
import ./worlds { District, Road, World }

test "the export has a row for each known address, with a plain model's district" (world: World) {
  file = assignments_csv(world.ranges(), Register.read(world.addresses()))
  rows = csv.rows(file, ',')
  expect file.starts_with("\u{feff}Street,Number,District,Problem\r\n")
  expect rows.size == 1 + Road.all.sum(road => world.known_on(road).size)
  for road in Road.all {
    on_road = rows.filter(row => row[0].lower_ascii() == road.name)
    for i, door in world.known_on(road) {
      [_, number, district, problem] = on_road[i] else panic("a row has four cells")
      claimants = world.claimants(road, door)
      expect number == door.label()
      match claimants.size {
        0 => expect (district, problem) == ("", "no district")
        1 => expect (district, problem) == (claimants[0], "")
        else => expect district == "" and claimants.all(name => problem.contains(name))
      }
    }
  }
}

expect assignments_csv("[N]\nMill, 1", Register.read("Mill 1")) fails Refusal.unreadable_addresses

// The district and the problem that a version's own export has for an address.
fn own_cells(texts: (Text, Text), road: Road, number: Str) -> List<Text> {
  rows = csv.rows(assignments_csv(texts.1, Register.read(texts.0)), ',')
  row = rows.first_where(it => it[0].lower_ascii() == road.name and it[1] == number)
    else return ["", ""]
  [row[2], row[3]]
}

test "the changes' export has a plain model's rows, with each version's own cells" (
  revision: Revision,
) {
  (before, now) = (revision.texts(:before), revision.texts(:now))
  file = changes_csv(surveys_of(before.0, before.1), now.1, Register.read(now.0))
  expect file.starts_with(
    "\u{feff}Street,Number,Change,District before,Problem before,District now,Problem now\r\n"
  )

  (rows, expected) = (csv.rows(file, ','), revision.differences())
  expect rows.size == 1 + expected.size
  for i, it in expected {
    (row, number) = (rows[i + 1], it.door.label())
    expect row[0].lower_ascii() == it.road.name and row[1] == number and row[2] == it.kind()
    expect row[3..] == own_cells(before, it.road, number) + own_cells(now, it.road, number)
  }
}

test "a name that a spreadsheet would misread is written as in the other export" {
  name = each("=1+1", "007", "true", "North, \"upper\"")
  (ranges, register) = ("[{name}]\nQuay, 1", Register.read("Quay, 1"))
  cell = csv.rows(assignments_csv(ranges, register), ',')[1][2]
  expect csv.rows(changes_csv([], ranges, register), ',')[1][5] == cell
  expect csv.rows(changes_csv(surveys_of("Quay, 1", ranges), "", Register {}), ',')[1][3] == cell
  expect csv.rows(list_of(name, "Quay, 1", ranges), ',')[1][2] == cell
}

expect changes_csv([], "[N]\nMill, 1", Register.read("Mill 1")) fails Refusal.unreadable_addresses
expect changes_csv([], "[N]\nMill 1", Register.read("Mill, 1")) fails Refusal.unreadable_ranges

fn list_of(district: Text, addresses: Str, ranges: Str) -> Text {
  (sheet, register) = (Sheet.read(ranges), Register.read(addresses))
  district_csv(district, sheet, register, survey_all(register, sheet.rules))
}

test "a district's list has a plain model's rows, by street and then by side" (world: World) {
  streets = Register.read(world.addresses()).streets
  for district in District.all {
    var expected: List<List<Text>> = [["Street", "Number", "District"]]
    for street in streets {
      road = Road.from_name(street.name.lower_ascii()) else panic("a world has only its roads")
      own = world.known_on(road).filter(door => world.claimants(road, door) == [district.name])
      for door in own.sorted_by(it => it.number % 2 == 0) {
        expected.push([street.name, door.label(), district.name])
      }
    }

    expect csv.rows(list_of(district.name, world.addresses(), world.ranges()), ',') == expected
  }
}

test "a list follows the strips, and has each known address once, however it's claimed" {
  ranges = "[North]\nBank, 2\nQuay, 9 to 12, except 11\n[South]\nBank, 1\n[NORTH]\nquay, 10, 50"
  expect list_of("North", "Quay, 8 to 13, 10A, 11A, 12A\nBank, 1 to 2", ranges)
      .split_text("\r\n")
      .list()
    == [
      "\u{feff}Street,Number,District",
      "Quay,9,North",
      "Quay,11A,North",
      "Quay,10,North",
      "Quay,10A,North",
      "Quay,12,North",
      "Bank,2,North",
      "",
    ]
}

test "a name with a comma is quoted, and a district with no addresses gets only the header" {
  (ranges, header) =
    ("[Côte, East]\nQuay, 1\n[West]\nQuay, 3 to 9", "\u{feff}Street,Number,District\r\n")
  expect list_of("Côte, East", "Quay, 1", ranges) == "{header}Quay,1,\"Côte, East\"\r\n"
  expect list_of("West", "Quay, 1", ranges) == header
}

test "an address that two districts claim is in neither's list" {
  ranges = "[N]\nQuay, 1 to 2\n[S]\nQuay, 2 to 3"
  expect csv.rows(list_of("N", "Quay, 1 to 3", ranges), ',')[1..] == [["Quay", "1", "N"]]
  expect csv.rows(list_of("S", "Quay, 1 to 3", ranges), ',')[1..] == [["Quay", "3", "S"]]
}

expect list_of("N", "Mill 1", "[N]\nMill, 1") fails Refusal.unreadable_addresses
expect list_of("N", "Mill, 1", "[N]\nMill, 1\n[S]\nMill 1") fails Refusal.unreadable_ranges
