import ./rewriting { Refusal }
import ./worlds { Road, World }

test "the export has a row for each known address, with a plain model's district" (world: World) {
  file = assignments_csv(world.ranges(), Register.read(world.addresses()))
  rows = csv.rows(file, ',')
  expect file.starts_with("\u{feff}Street,Number,District,Problem\r\n")
  expect rows.size == 1 + Road.all.sum(road => world.known_on(road).size)
  for road in Road.all {
    on_road = rows.filter(row => row[0].lower_ascii() == road.name)
    for i, door in world.known_on(road) {
      [_, number, district, problem] = on_road[i] else panic("a row has four cells")
      claimants = world.claimants(road, door)
      expect number == door.label()
      match claimants.size {
        0 => expect (district, problem) == ("", "no district")
        1 => expect (district, problem) == (claimants[0], "")
        else => expect district == "" and claimants.all(name => problem.contains(name))
      }
    }
  }
}

expect assignments_csv("[N]\nMill, 1", Register.read("Mill 1")) fails Refusal.unreadable_addresses
