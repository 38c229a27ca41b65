import ./register { Register }
import ./sheet { Sheet }
import ./survey { survey_all }
import ./worlds { District, Road, World }

test "a list is said to leave out just what a plain model's district shares" (world: World) {
  surveys = survey_all(Register.read(world.addresses()), Sheet.read(world.ranges()).rules)
  for district in District.all {
    for road in Road.all {
      shared = world.known_on(road).filter(door => {
        claimants = world.claimants(road, door)
        claimants.size > 1 and claimants.has(district.name)
      })

      found = disputed_rows(district.name, surveys)
        .filter(it => it.street_name.lower_ascii() == road.name)
      expect found.map(row => row.house.label()) == shared.map(door => door.label())
    }
  }
}
