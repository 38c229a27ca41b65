// A generated registry before and after some edits, and a plain model of what has changed.
import ./changes { ChangedStreet, compare }
import ./register { Register }
import ./sheet { Sheet }
import ./survey { Survey, survey_all }
import ./worlds { Door, Line, Listing, Origin, Road, World }

pub type Era = both | before | now
pub type DatedLines = List<(Era, Line)> where it.size <= 20

// Most lines are in both versions. The later one may have them backward, and in capitals.
pub data Revision {
  origin: Origin,
  lines: DatedLines,
  listings: List<(Era, Listing)>,
  is_reversed: Bool,
  is_shouted: Bool,
}

fn Revision.world(self, era: Era) -> World {
  var lines = @lines.filter(it => it.0 == :both or it.0 == era).map(it => it.1)
  var listings = @listings.filter(it => it.0 == :both or it.0 == era).map(it => it.1)
  if era == :now and @is_reversed {
    lines.reverse()
    listings.reverse()
  }

  World { origin: @origin, lines, listings }
}

// The known addresses, and the ranges.
pub fn Revision.texts(self, era: Era) -> (Text, Text) {
  world = @world(era)
  if era == :now and @is_shouted {
    return (world.addresses().upper_ascii(), world.ranges().upper_ascii())
  }

  (world.addresses(), world.ranges())
}

pub fn surveys_of(addresses: Str, ranges: Str) -> List<Survey> {
  survey_all(Register.read(addresses), Sheet.read(ranges).rules)
}

pub fn Revision.compared(self) -> List<ChangedStreet> {
  (before, now) = (@texts(:before), @texts(:now))
  compare(surveys_of(before.0, before.1), surveys_of(now.0, now.1))
}

// An address, and the sorted names of its claimants in each version that knows it.
pub data Fate { road: Road, door: Door, before: List<Text>?, after: List<Text>? }

pub fn Fate.kind(self) -> Str {
  before = @before else return "New"
  after = @after else return "Removed"
  if after.size != 1 { return "Unsettled" }
  if before.size == 1 { "Moved" } else { "Settled" }
}

// Every address that either version knows, by street as the list has them, and then by house.
pub fn Revision.fates(self) -> List<Fate> {
  (before, now) = (@world(:before), @world(:now))
  var roads = List<Road>()
  for era in [Era.now, :before] {
    for street in Register.read(@texts(era).0).streets {
      roads.push_unique(Road.from_name(street.key) else panic("a street is one of the roads"))
    }
  }

  roads.flat_map(road => {
    var doors = before.known_on(road)
    for door in now.known_on(road) { doors.push_unique(door) }
    doors.sorted_by(door => (door.number, door.letter)).map(door => Fate {
      road,
      door,
      before: if before.knows(road, door) { before.claimants(road, door) } else { none },
      after: if now.knows(road, door) { now.claimants(road, door) } else { none },
    })
  })
}

pub fn Revision.differences(self) -> List<Fate> { @fates().filter(it => it.before != it.after) }
