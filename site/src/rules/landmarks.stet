// There are 2.7 million house numbers, but a few spans can only tell a few kinds apart. Walking up
// one side of a street, nothing changes except at a span's end or just past it. So a question about
// every house number can be settled by asking it of those landmarks alone.
import ./house { House, first_house, last_suffix, max_number }
import ./span { Numbers, Span }

// The lowest house number that both have.
pub fn first_shared(a: Numbers, b: Numbers) -> House? {
  claim if result is some(house) { a.has(house) and b.has(house) }
  claim if result is none {
    every house: House { not (a.has(house) and b.has(house)) }
  }

  if not a.spans.any(span => b.spans.any(other => are_level(span, other))) { return none }
  landmarks_of([a, b]).filter(house => a.has(house) and b.has(house)).min()
}

// Whether an exception would take anything out of a line's spans.
pub fn meets(numbers: Numbers, exception: Span) -> Bool {
  claim result == any house: House {
    exception.has(house) and any span in numbers.spans { span.has(house) }
  }

  first_shared(Numbers { spans: numbers.spans }, Numbers { spans: [exception] }) is not none
}

fn are_level(a: Span, b: Span) -> Bool { a.from <= b.to and b.from <= a.to }

pub fn landmarks_of(lines: [Numbers]) -> List<House> {
  claim every house: House {
    any landmark in result {
      every line in lines { line.has(landmark) == line.has(house) }
    }
  }

  landmarks(lines.flat_map(line => line.parts()))
}

pub fn landmarks(spans: [Span]) -> List<House> {
  claim every house: House {
    any landmark in result { are_alike(landmark, house, spans) }
  }

  var found: List<House> = [first_house, House { number: 1 }]
  for span in spans {
    found.append(near(span.from))
    found.append(near(span.to))
  }

  prove every house: House {
    any landmark in found { are_alike(landmark, house, spans) }
  } by {
    walks_back_to_a_landmark(house, found, spans)
  }

  found
}

// Each span has both of the houses or neither.
spec fn are_alike(a: House, b: House, spans: [Span]) -> Bool {
  every span in spans { span.has(a) == span.has(b) }
}

// The end of a span, and whatever could be the first house past it on either side.
fn near(end: House) -> List<House> {
  claim every house: House {
    if is_near(house, end) { result.has(house) }
  }

  var houses: List<House> = [end]
  if end.suffix < last_suffix { houses.push(House { ..end, suffix: end.suffix + 1 }) }
  if end.number + 1 <= max_number { houses.push(House { number: end.number + 1 }) }
  if end.number + 2 <= max_number { houses.push(House { number: end.number + 2 }) }
  houses
}

spec fn is_near(house: House, end: House) -> Bool {
  (house.number == end.number and 0 <= house.suffix - end.suffix <= 1)
    or (house.suffix == 0 and 1 <= house.number - end.number <= 2)
}

proof fn walks_back_to_a_landmark(house: House, found: [House], spans: [Span]) {
  require found.has(first_house) and found.has(House { number: 1 })
  require every span in spans {
    every other: House {
      if is_near(other, span.from) or is_near(other, span.to) { found.has(other) }
    }
  }

  claim any landmark in found { are_alike(landmark, house, spans) }
  decreases (house.number, house.suffix)

  if not found.has(house) {
    previous = if house.suffix > 0 {
      House { ..house, suffix: house.suffix - 1 }
    } else {
      House { number: house.number - 2, suffix: last_suffix }
    }

    // Nothing changes between a house that isn't a landmark and the one before it on its side.
    prove are_alike(previous, house, spans)
    walks_back_to_a_landmark(previous, found, spans)
  }
}
