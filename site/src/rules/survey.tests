import ./register { Register }
import ./sheet { Sheet }
import ./worlds { District, Road, World }

fn surveyed(addresses: Str) -> Survey {
  survey(Register.read(addresses).streets[0], Sheet.read(ranges).rules)
}

const ranges = """
  [North]
  Mill, odd 1 to 11, except 3
  Mill, even 2 to 4
  [South]
  Mill, odd 9 to 15
  Mill, even 10 to 12
  Quay, 1 to 20
  [East]
  Mill, odd 7 to 11, except 7 to 11
  """

test "neighbors with the same trouble are one problem, which names the lines involved" {
  problems = surveyed("Mill, 1 to 13, 15A").problems()
  expect problems.map(problem => (problem.run.span().label(), problem.run.verdict, problem.lines))
    == [
      ("3", :gap, [2]),
      ("even 6 to 8", :gap, [3, 6]),
      ("odd 9 to 11", :overlap(["North", "South"]), [2, 5]),
      ("15A", :gap, [5]),
    ]
}

test "a problem stops short of numbers that another district has, though nothing is built there" {
  problems = surveyed("Mill, 6, 8, 14, 16").problems()
  expect problems.map(problem => problem.run.span().label()) == ["even 6 to 8", "even 14 to 16"]
}

test "a disputed address is counted for neither district" {
  tally = Tally.of([surveyed("Mill, 1 to 13, 15A"), surveyed("Quay, 20, 21")])
  expect tally.assigned.map((name, count) => (name, count)) == [("North", 5), ("South", 4)]
  expect (tally.gaps, tally.overlaps, tally.total()) == (5, 2, 16)
}

test "a street with no lines is one gap on each side" {
  problems = surveyed("Lane, 1 to 6").problems()
  expect problems.map(problem => problem.run.span().label()) == ["odd 1 to 5", "even 2 to 6"]
  expect problems.all(problem => problem.lines.is_empty())
}

fn surveys_of(world: World) -> List<Survey> {
  rules = Sheet.read(world.ranges()).rules
  Register.read(world.addresses()).streets.map(street => survey(street, rules))
}

test "the counts are a plain model's" (world: World) {
  tally = Tally.of(surveys_of(world))
  claimants =
    Road.all.flat_map(road => world.known_on(road).map(door => world.claimants(road, door)))
  for district in District.all {
    expect tally.count_of(district.name) == claimants.count(names => names == [district.name])
  }

  expect tally.gaps == claimants.count(names => names.size == 0)
  expect tally.settled() == claimants.count(names => names.size == 1)
  expect tally.overlaps == claimants.count(names => names.size > 1)
  expect tally.total() == claimants.size
}

test "each gap and overlap of a plain model is in one problem, whose span has no other house" (
  world: World,
) {
  for found in surveys_of(world) {
    road = Road.from_name(found.street.key) else panic("a street is one of the roads")
    problems = found.problems()
    for door in world.known_on(road) {
      house = House.read(door.label()) else panic("a door has a house number")
      claimants = world.claimants(road, door)
      listed = problems.filter(problem => problem.run.houses.has(house))
      expect listed.size == if claimants.size == 1 { 0 } else { 1 }
      expect listed.all(problem => problem.run.verdict.districts().sorted() == claimants)
      expect listed == problems.filter(problem => problem.run.span().has(house))
    }
  }
}
