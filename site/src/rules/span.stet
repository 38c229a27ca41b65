// A stretch of house numbers, on one side of a street or on both.
import ./grammar { ends_of, means, words_in }
import ./house { House, first_house, last_house }
import ./spelling {
  is_keyword, is_label, joins_by_space, line_of, numbers_read_back, spell_all, spells,
}

pub type Side = odd | even | both

pub fn side_of(house: House) -> Side {
  if house.is_odd() { :odd } else { :even }
}

pub data Span { side: Side, from: House, to: House } where from <= to

pub fn Span.single(house: House) -> Span {
  claim every other: House { result.has(other) == (other == house) }

  Span { side: :both, from: house, to: house }
}

pub fn Span.whole(side: Side) -> Span {
  claim every house: House {
    result.has(house) == (side == :both or side == side_of(house))
  }

  Span { side, from: first_house, to: last_house }
}

// From one house to another on its side of the street.
pub fn Span.along_side(from: House, to: House) -> Span {
  require from <= to

  if from == to { Span.single(from) } else { Span { side: side_of(from), from, to } }
}

// A span on the same side, with these ends.
pub fn Span.between(self, from: House, to: House) -> Span {
  require from <= to

  if from == to { Span.single(from) } else { Span { side: @side, from, to } }
}

pub fn Span.is_single(self) -> Bool { @from == @to }

// Both ends count, and so do the letters between them. 1 to 47 has 13A, and doesn't have 47A.
pub fn Span.has(self, house: House) -> Bool {
  claim result
    == (@from <= house <= @to
      and (@side != :odd or house.number % 2 == 1)
      and (@side != :even or house.number % 2 == 0))

  @is_on_side(house) and @from <= house <= @to
}

pub fn Span.is_on_side(self, house: House) -> Bool { @side == :both or @side == side_of(house) }

// Whether the span has any house on the same side of the street as this one.
pub fn Span.reaches_side_of(self, house: House) -> Bool {
  @is_on_side(house) and (@from.number != @to.number or @from.is_odd() == house.is_odd())
}

// A line can say it: it has a house, and a single house names no side.
pub spec fn Span.is_writable(self) -> Bool {
  (@from.number != @to.number or @has(@from)) and (@from != @to or @side == :both)
}

// With `says_all`, a range on both sides says so, to tell it from a side that's named beside it.
pub fn Span.label(self, says_all: Bool = false) -> Text {
  claim if @is_writable() { spells(result, self, says_all) }

  if @is_single() and @has(@from) { return @from.label() }
  side = if @side == :both { "all" } else { @side.name }
  proof is_keyword(side)
  if self == Span.whole(@side) { return side }
  ends = @label_ends()
  proof joins_by_space(side, ends)
  if @side == :both and not says_all { ends } else { "{side} {ends}" }
}

fn Span.label_ends(self) -> Text {
  claim is_label(result)
    and words_in(result).size == 3
    and ends_of(words_in(result)) == (@from, @to)

  from = @from.label()
  to: Text = if @to == last_house { "end" } else { @to.label() }
  proof is_keyword("to")
  proof is_keyword("end")
  proof joins_by_space("to", to)
  proof joins_by_space(from, "to" + " " + to)
  "{from} to {to}"
}

// Beside an odd or even range, or a whole side, a range that names no side would be refused.
fn names_a_side(spans: [Span]) -> Bool {
  spans.any(span => span.side != :both or span == Span.whole(:both))
}

fn label_each(spans: [Span]) -> List<Text> {
  claim if every span in spans { span.is_writable() } {
    spell_all(result, spans, names_a_side(spans))
  }

  says_all = names_a_side(spans)
  spans.map(span => span.label(says_all: says_all))
}

// What a line says after its street: some spans, less some exceptions.
pub data Numbers { spans: List<Span>, exceptions: List<Span> = [] }

pub fn Numbers.has(self, house: House) -> Bool {
  // A line has a house only if a range does and no exception does, in whatever order they come.
  claim if result {
    any span in @spans { span.has(house) }
  }

  claim every exception in @exceptions { not (result and exception.has(house)) }

  // Nothing but an exception takes a house out of a range.
  claim every span in @spans {
    if span.has(house) and not result {
      any exception in @exceptions { exception.has(house) }
    }
  }

  @spans.any(span => span.has(house)) and not @excepts(house)
}

pub fn Numbers.excepts(self, house: House) -> Bool { @exceptions.any(span => span.has(house)) }

pub fn Numbers.parts(self) -> List<Span> { @spans + @exceptions }

pub spec fn Numbers.is_writable(self) -> Bool {
  (every span in @spans { span.is_writable() }) and every span in @exceptions { span.is_writable() }
}

pub fn Numbers.label(self) -> Text {
  // What's written reads back as the same ranges and exceptions.
  claim if @is_writable() and @spans.size > 0 { is_label(result) and means(result, self) }

  (spans, exceptions) = (label_each(@spans), label_each(@exceptions))
  prove if @is_writable() and @spans.size > 0 {
    is_label(line_of(spans, exceptions)) and means(line_of(spans, exceptions), self)
  } by {
    numbers_read_back(self, spans, names_a_side(@spans), exceptions, names_a_side(@exceptions))
  }

  if exceptions.is_empty() { return spans.join(", ") }
  "{spans.join(", ")}, except {exceptions.join(", ")}"
}
