// Small generated registries, with so few numbers that their ranges often touch and overlap, and a
// plain model of who claims what. The model shares no code with the rules.

pub type District = north | south | east
pub type Road = mill | quay
pub type Parity = odd | even | all
pub type Low = Int where 1 <= it <= 12
pub type Length = Int where 0 <= it <= 5

pub data Door { number: Low, has_letter: Bool }
pub data Stretch { parity: Parity, first: Door, length: Length, ends_in_letter: Bool }
pub data Line { district: District, road: Road, stretch: Stretch, more: Stretch?, hole: Stretch? }

// Hundreds of lines over so few numbers take long to tidy, and would find nothing new.
pub type Lines = List<Line> where it.size <= 20
pub data World { lines: Lines, doors: List<(Road, Door)> }

fn spelled(number: Int, has_letter: Bool) -> Text { "{number}{if has_letter { "A" } else { "" }}" }

pub fn Door.label(self) -> Text { spelled(@number, @has_letter) }

fn Stretch.label(self) -> Text {
  if @length == 0 { return @first.label() }
  "{@parity.name} {@first.label()} to {spelled(@first.number + @length, @ends_in_letter)}"
}

fn place(number: Int, has_letter: Bool) -> Int {
  2 * number + if has_letter { 1 } else { 0 }
}

fn Stretch.has(self, door: Door) -> Bool {
  if @length == 0 { return door == @first }
  if @parity == :odd and door.number % 2 == 0 { return false }
  if @parity == :even and door.number % 2 == 1 { return false }
  place(@first.number, @first.has_letter)
    <= place(door.number, door.has_letter)
    <= place(@first.number + @length, @ends_in_letter)
}

fn Line.label(self) -> Text {
  var text = "[{@district.name}]\n{@road.name}, {@stretch.label()}"
  if @more is some(more) { text.add(", {more.label()}") }
  if @hole is some(hole) { text.add(", except {hole.label()}") }
  text
}

fn Line.has(self, door: Door) -> Bool {
  if @hole is some(hole) and hole.has(door) { return false }
  @stretch.has(door) or (@more is some(more) and more.has(door))
}

pub fn World.ranges(self) -> Text { @lines.map(line => line.label()).join("\n") }

pub fn World.addresses(self) -> Text {
  @doors.map(((road, door)) => "{door.label()} {road.name}").join("\n")
}

// The names of the districts that claim a door, sorted.
pub fn World.claimants(self, road: Road, door: Door) -> List<Text> {
  District.all
    .filter(
      district => @lines.any(it => it.district == district and it.road == road and it.has(door))
    )
    .map(district => "{district.name}")
    .sorted()
}
