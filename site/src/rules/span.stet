// A stretch of house numbers, on one side of a street or on both.
import ./house { House, first_house, last_house }

pub type Side = odd | even | both

pub fn side_of(house: House) -> Side {
  if house.is_odd() { :odd } else { :even }
}

pub data Span { side: Side, from: House, to: House } where from <= to

pub fn Span.single(house: House) -> Span {
  claim every other: House { result.has(other) == (other == house) }

  Span { side: :both, from: house, to: house }
}

pub fn Span.whole(side: Side) -> Span {
  claim every house: House {
    result.has(house) == (side == :both or side == side_of(house))
  }

  Span { side, from: first_house, to: last_house }
}

pub fn Span.is_single(self) -> Bool { @from == @to }

// Both ends count, and so do the letters between them. 1 to 47 has 13A, and doesn't have 47A.
pub fn Span.has(self, house: House) -> Bool {
  claim result
    == (@from <= house <= @to
      and (@side != :odd or house.number % 2 == 1)
      and (@side != :even or house.number % 2 == 0))

  @is_on_side(house) and @from <= house <= @to
}

pub fn Span.is_on_side(self, house: House) -> Bool { @side == :both or @side == side_of(house) }

// Whether the span has any house on the same side of the street as this one.
pub fn Span.reaches_side_of(self, house: House) -> Bool {
  @is_on_side(house) and (@from.number != @to.number or @from.is_odd() == house.is_odd())
}

// With `says_all`, a range on both sides says so, to tell it from an odd or even one beside it.
pub fn Span.label(self, says_all: Bool = false) -> Text {
  if @is_single() and @has(@from) { return @from.label() }
  side = if @side == :both { "all" } else { @side.name }
  if self == Span.whole(@side) { return side }
  ends = "{@from.label()} to {if @to == last_house { "end" } else { @to.label() }}"
  if @side == :both and not says_all { ends } else { "{side} {ends}" }
}

fn label_all(spans: [Span]) -> Text {
  says_all = spans.any(span => span.side != :both)
  spans.map(span => span.label(says_all: says_all)).join(", ")
}

// What a line says after its street: some spans, less some exceptions.
pub data Numbers { spans: List<Span>, exceptions: List<Span> = [] }

pub fn Numbers.has(self, house: House) -> Bool {
  // A line has a house only if a range does and no exception does, in whatever order they come.
  claim if result {
    any span in @spans { span.has(house) }
  }

  claim every exception in @exceptions { not (result and exception.has(house)) }

  // Nothing but an exception takes a house out of a range.
  claim every span in @spans {
    if span.has(house) and not result {
      any exception in @exceptions { exception.has(house) }
    }
  }

  @spans.any(span => span.has(house)) and not @excepts(house)
}

pub fn Numbers.excepts(self, house: House) -> Bool { @exceptions.any(span => span.has(house)) }

pub fn Numbers.parts(self) -> List<Span> { @spans + @exceptions }

pub fn Numbers.label(self) -> Text {
  if @exceptions.is_empty() { return label_all(@spans) }
  "{label_all(@spans)}, except {label_all(@exceptions)}"
}
