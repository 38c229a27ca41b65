// A stretch of house numbers, on one side of a street or on both.
import ./house { House }

pub type Side = odd | even | both

pub fn side_of(house: House) -> Side {
  if house.is_odd() { :odd } else { :even }
}

pub data Span { side: Side, from: House, to: House } where from <= to

pub fn Span.single(house: House) -> Span { Span { side: :both, from: house, to: house } }

pub fn Span.is_single(self) -> Bool { @from == @to }

// Both ends count, and so do the letters between them. 1 to 47 has 13A, and doesn't have 47A.
pub fn Span.has(self, house: House) -> Bool {
  claim result
    == (@from <= house <= @to
      and (@side != :odd or house.number % 2 == 1)
      and (@side != :even or house.number % 2 == 0))

  @is_on_side(house) and @from <= house <= @to
}

pub fn Span.is_on_side(self, house: House) -> Bool { @side == :both or @side == side_of(house) }

pub fn Span.label(self) -> Text {
  if @is_single() and @has(@from) { return @from.label() }
  ends = "{@from.label()} to {@to.label()}"
  if @side == :both { ends } else { "{@side.name} {ends}" }
}

// What a line says after its street: some spans, less some exceptions.
pub data Numbers { spans: List<Span>, exceptions: List<Span> = [] }

pub fn Numbers.has(self, house: House) -> Bool {
  @spans.any(span => span.has(house)) and not @excepts(house)
}

pub fn Numbers.excepts(self, house: House) -> Bool { @exceptions.any(span => span.has(house)) }

pub fn Numbers.label(self) -> Text {
  spans = @spans.map(span => span.label()).join(", ")
  if @exceptions.is_empty() { return spans }
  "{spans}, except {@exceptions.map(span => span.label()).join(", ")}"
}
