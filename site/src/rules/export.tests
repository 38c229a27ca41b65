import ./revisions { Revision, surveys_of }
import ./rewriting { Refusal }
import ./worlds { Road, World }

test "the export has a row for each known address, with a plain model's district" (world: World) {
  file = assignments_csv(world.ranges(), Register.read(world.addresses()))
  rows = csv.rows(file, ',')
  expect file.starts_with("\u{feff}Street,Number,District,Problem\r\n")
  expect rows.size == 1 + Road.all.sum(road => world.known_on(road).size)
  for road in Road.all {
    on_road = rows.filter(row => row[0].lower_ascii() == road.name)
    for i, door in world.known_on(road) {
      [_, number, district, problem] = on_road[i] else panic("a row has four cells")
      claimants = world.claimants(road, door)
      expect number == door.label()
      match claimants.size {
        0 => expect (district, problem) == ("", "no district")
        1 => expect (district, problem) == (claimants[0], "")
        else => expect district == "" and claimants.all(name => problem.contains(name))
      }
    }
  }
}

expect assignments_csv("[N]\nMill, 1", Register.read("Mill 1")) fails Refusal.unreadable_addresses

// The district and the problem that a version's own export has for an address.
fn own_cells(texts: (Text, Text), road: Road, number: Str) -> List<Text> {
  rows = csv.rows(assignments_csv(texts.1, Register.read(texts.0)), ',')
  row = rows.first_where(it => it[0].lower_ascii() == road.name and it[1] == number)
    else return ["", ""]
  [row[2], row[3]]
}

test "the changes' export has a plain model's rows, with each version's own cells" (
  revision: Revision,
) {
  (before, now) = (revision.texts(:before), revision.texts(:now))
  file = changes_csv(surveys_of(before.0, before.1), now.1, Register.read(now.0))
  expect file.starts_with(
    "\u{feff}Street,Number,Change,District before,Problem before,District now,Problem now\r\n"
  )

  (rows, expected) = (csv.rows(file, ','), revision.differences())
  expect rows.size == 1 + expected.size
  for i, it in expected {
    (row, number) = (rows[i + 1], it.door.label())
    expect row[0].lower_ascii() == it.road.name and row[1] == number and row[2] == it.kind()
    expect row[3..] == own_cells(before, it.road, number) + own_cells(now, it.road, number)
  }
}

test "a name that a spreadsheet would misread is written as in the other export" {
  name = each("=1+1", "007", "true", "North, \"upper\"")
  (ranges, register) = ("[{name}]\nQuay, 1", Register.read("Quay, 1"))
  cell = csv.rows(assignments_csv(ranges, register), ',')[1][2]
  expect csv.rows(changes_csv([], ranges, register), ',')[1][5] == cell
  expect csv.rows(changes_csv(surveys_of("Quay, 1", ranges), "", Register {}), ',')[1][3] == cell
}

expect changes_csv([], "[N]\nMill, 1", Register.read("Mill 1")) fails Refusal.unreadable_addresses
expect changes_csv([], "[N]\nMill 1", Register.read("Mill, 1")) fails Refusal.unreadable_ranges
