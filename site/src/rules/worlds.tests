// Small generated registries, with so few numbers that their ranges often touch and overlap, and a
// plain model of who claims what. The model shares no code with the rules.

pub type District = north | south | east
pub type Road = mill | quay
pub type Parity = odd | even | all

pub table Letter | text: Str {
  plain          | ""
  a              | "A"
  b              | "B"
  z              | "Z"
}

// A world's numbers start at the lowest that there is, gain a digit, or reach the highest.
pub table Origin | number: Int {
  lowest         | 0
  hundred        | 93
  highest        | 99_983
}

pub type Offset = Int where 0 <= it <= 11
pub type Length = Int where 0 <= it <= 5

// A spot is counted from its world's origin, and a door has the number itself.
pub data Spot { offset: Offset, letter: Letter }
pub data Door { number: Int, letter: Text = "" }

pub fn Door.label(self) -> Text { "{@number}{@letter}" }

fn Door.place(self) -> (Int, Text) { (@number, @letter) }

pub fn Origin.door(self, spot: Spot) -> Door {
  Door { number: @number + spot.offset, letter: spot.letter.text }
}

pub data Range { parity: Parity, first: Spot, length: Length, last_letter: Letter }

fn Range.ends(self, origin: Origin) -> (Door, Door) {
  first = origin.door(@first)
  last = Door { number: first.number + @length, letter: @last_letter.text }
  if last.place() < first.place() { (last, first) } else { (first, last) }
}

// The page refuses "odd 4 to 4B", so a range within one number names no side.
fn Range.side(self) -> Parity {
  if @length == 0 { :all } else { @parity }
}

pub type Stretch = one(Spot) | between(Range) | onward(Parity, Spot?)

// Whether a line is written as Help has it, or in the other ways that the page accepts.
pub type Hand = neat | hasty

fn Stretch.label(self, origin: Origin, hand: Hand) -> Text {
  to = if hand == :neat { " to " } else { "–" }
  match self {
    :one(spot) => origin.door(spot).label()
    :between(range) => {
      (first, last) = range.ends(origin)
      "{range.side().name} {first.label()}{to}{last.label()}"
    }
    :onward(parity, some(spot)) => "{parity.name} {origin.door(spot).label()}{to}end"
    :onward(parity, none) => parity.name
  }
}

fn Parity.has(self, door: Door) -> Bool { self == :all or (self == :odd) == (door.number % 2 == 1) }

fn Stretch.has(self, door: Door, origin: Origin) -> Bool {
  match self {
    :one(spot) => door == origin.door(spot)
    :between(range) => {
      (first, last) = range.ends(origin)
      range.side().has(door) and first.place() <= door.place() <= last.place()
    }
    :onward(parity, some(spot)) => parity.has(door) and origin.door(spot).place() <= door.place()
    :onward(parity, none) => parity.has(door)
  }
}

// Among the known addresses, a range of several numbers has no letters but those of its two ends.
fn Stretch.lists(self, door: Door, origin: Origin) -> Bool {
  if self is :between(range) and range.length > 0 and door.letter != "" {
    (first, last) = range.ends(origin)
    if door != first and door != last { return false }
  }

  @has(door, origin)
}

// The page refuses "odd and even 1 to 9", so a whole side has a comma before a range.
fn joined_by_and(stretches: [Stretch], labels: [Text]) -> Text {
  var text = labels[0]
  for i in 1..labels.size {
    needs_comma =
      stretches[i - 1] is :onward(_, none) and stretches[i] is :between(_) | :onward(_, some(_))
    text.add("{if needs_comma { "," } else { "" }} and {labels[i]}")
  }

  text
}

fn written(road: Road, stretches: [Stretch], holes: [Stretch], origin: Origin, hand: Hand) -> Text {
  claimed = stretches.map(it => it.label(origin, hand))
  excepted = holes.map(it => it.label(origin, hand))
  if hand == :hasty {
    clauses = ([joined_by_and(stretches, claimed)] + excepted).join(" except\u{a0}")
    return "\t{road.name} ,{clauses} # see [plan], 4".upper_ascii()
  }

  line = "{road.name}, {claimed.join(", ")}"
  if holes.is_empty() { line } else { "{line}, except {excepted.join(", ")}" }
}

pub type Stretches = List<Stretch> where it.size <= 3

pub data Line {
  district: District,
  road: Road,
  stretch: Stretch,
  more: Stretches,
  holes: Stretches,
  hand: Hand,
}

fn Line.has(self, door: Door, origin: Origin) -> Bool {
  if @holes.any(hole => hole.has(door, origin)) { return false }
  @stretch.has(door, origin) or @more.any(more => more.has(door, origin))
}

// A line of the known addresses.
pub type Listing =
  | house(Road, Spot)
  | houses(road: Road, range: Range, extra: Spot?, holes: Stretches, hand: Hand)

fn listed_stretches(range: Range, extra: Spot?) -> List<Stretch> {
  if extra is some(spot) { [:between(range), :one(spot)] } else { [:between(range)] }
}

fn Listing.label(self, origin: Origin) -> Text {
  match self {
    :house(road, spot) => "{origin.door(spot).label()} {road.name}"
    :houses(road, range, extra, holes, hand) =>
      written(road, listed_stretches(range, extra), holes, origin, hand)
  }
}

pub fn Listing.has(self, road: Road, door: Door, origin: Origin) -> Bool {
  match self {
    :house(its_road, spot) => its_road == road and origin.door(spot) == door
    :houses(its_road, range, extra, holes, _) => its_road == road
      and listed_stretches(range, extra).any(it => it.lists(door, origin))
      and not holes.any(hole => hole.has(door, origin))
  }
}

// Hundreds of lines over so few numbers take long to tidy, and would find nothing new.
pub type Lines = List<Line> where it.size <= 20
pub data World { origin: Origin, lines: Lines, listings: List<Listing> }

pub fn World.ranges(self) -> Text {
  var lines = List<Text>()
  for i, line in @lines {
    if i == 0 or @lines[i - 1].district != line.district { lines.push("[{line.district.name}]") }
    lines.push(written(line.road, [line.stretch] + line.more, line.holes, @origin, line.hand))
  }

  lines.join("\n")
}

pub fn World.addresses(self) -> Text { @listings.map(it => it.label(@origin)).join("\n") }

// In street order: each door that a line could name, those around and between them, and the
// extremes.
pub fn World.doors(self) -> List<Door> { @doors_with("ABCZ") }

fn World.doors_with(self, letters: Str) -> List<Door> {
  suffixes: List<Text> = [""] + letters.chars.map(letter => "{letter}")
  var numbers: List<Int> = [0, 1, 99_998, 99_999]
  for number in max(0, @origin.number - 2)..=min(99_999, @origin.number + 18) {
    numbers.push_unique(number)
  }

  numbers.sorted().flat_map(number => suffixes.map(letter => Door { number, letter }))
}

pub fn World.knows(self, road: Road, door: Door) -> Bool {
  @listings.any(listing => listing.has(road, door, @origin))
}

pub fn World.known_on(self, road: Road) -> List<Door> {
  @doors_with("ABCDEFGHIJKLMNOPQRSTUVWXYZ").filter(door => @knows(road, door))
}

// The names of the districts that claim a door, sorted.
pub fn World.claimants(self, road: Road, door: Door) -> List<Text> {
  District.all
    .filter(
      district => @lines.any(
        it => it.district == district and it.road == road and it.has(door, @origin)
      )
    )
    .map(district => "{district.name}")
    .sorted()
}
