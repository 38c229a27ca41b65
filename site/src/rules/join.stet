// Proposes how two lines of one district could be joined, and decides whether that's safe.
import ./house { House }
import ./landmarks { landmarks, landmarks_of }
import ./span { Numbers, Side, Span, side_of }

// Which ranges may be joined: those with no whole number between them, or any on one side.
pub type Reach = touching | distant

// The ways to write `a` and `b` as one line, with two of their spans made into one.
// For two spans of `a` itself, pass no `b`. These are only guesses, which `obstacle` judges.
pub fn proposals(a: Numbers, b: read Numbers?, reach: Reach) -> List<Numbers> {
  spec are_writable = a.is_writable() and if b is some(line) { line.is_writable() }
  claim if are_writable {
    every joined in result { joined.is_writable() }
  }

  other = b else Numbers { spans: [] }
  spans = a.spans + other.spans
  var found = List<Numbers>()
  for i in 0..a.spans.size {
    for j in (if b is none { i + 1 } else { a.spans.size })..spans.size {
      if not are_within(spans[i], spans[j], reach) { continue }
      var joined = spans
      joined[i] = hull(spans[i], spans[j])
      joined.remove(j)
      found.push(Numbers { spans: joined, exceptions: exceptions_still_needed(joined, a, other) })
    }
  }

  found
}

// The line with each span joined to an earlier one that it safely can be, or none if none can.
// Judging the whole line for each join would take minutes if it lists hundreds of houses. So this
// makes them all in one pass, and its answer is one more guess for `obstacle` to judge.
pub fn shortened(line: Numbers, reach: Reach, known: [House], rivals: [Numbers]) -> Numbers? {
  claim if line.is_writable() and result is some(shorter) { shorter.is_writable() }

  in_the_way = houses_in_the_way(line, known, rivals)
  var spans = List<Span>()
  for span in line.spans {
    partner = spans.find_last_where(
      earlier => are_within(earlier, span, reach)
        and not passes_over(hull(earlier, span), in_the_way)
    )

    if partner is some(at) { spans[at] = hull(spans[at], span) } else { spans.push(span) }
  }

  if spans.size == line.spans.size { return none }
  Numbers { spans, exceptions: exceptions_still_needed(spans, line, Numbers { spans: [] }) }
}

// What a line mustn't take in: known houses, and a landmark for each stretch that a rival has.
fn houses_in_the_way(line: Numbers, known: [House], rivals: [Numbers]) -> List<House> {
  contested = rivals.flat_map(
    rival => landmarks(line.parts() + rival.parts()).filter(house => rival.has(house))
  )
  (known + contested).filter(house => not line.has(house) and not line.excepts(house))
}

fn passes_over(span: Span, houses: [House]) -> Bool { houses.any(house => span.has(house)) }

fn are_within(a: Span, b: Span, reach: Reach) -> Bool {
  if reach == :distant and side_taken(a) == side_taken(b) { return true }
  if a.to.number + 2 < b.from.number or b.to.number + 2 < a.from.number { return false }
  whole = hull(a, b)
  landmarks([a, b])
    .all(house => house.suffix > 0 or not whole.has(house) or a.has(house) or b.has(house))
}

// A span such as "13" names no side, but it's on one all the same.
fn side_taken(span: Span) -> Side {
  if span.side == :both and span.from.number == span.to.number {
    side_of(span.from)
  } else {
    span.side
  }
}

fn hull(a: Span, b: Span) -> Span {
  claim result.is_writable()

  (from, to) = (min(a.from, b.from), max(a.to, b.to))
  is_on_one_side = side_taken(a) == side_taken(b) and from.number != to.number
  Span { side: if is_on_one_side { side_taken(a) } else { :both }, from, to }
}

// An exception can go if the other line claims all that it took out.
fn exceptions_still_needed(spans: [Span], a: Numbers, b: Numbers) -> List<Span> {
  claim every span in result { a.exceptions.has(span) or b.exceptions.has(span) }

  exceptions = a.exceptions + b.exceptions
  if exceptions.is_empty() { return [] }
  unwanted = landmarks(spans + a.parts() + b.parts())
    .filter(house => exceptions.any(exception => exception.has(house)))
    .filter(house => spans.any(span => span.has(house)) and not a.has(house) and not b.has(house))

  var needed = List<Span>()
  for exception in exceptions {
    if unwanted.any(house => exception.has(house)) { needed.push_unique(exception) }
  }

  needed.sorted_by(exception => exception.from)
}

// Why a joined line can't take the place of two others.
pub type Obstacle = takes_known(House) | takes_from_rival(House) | loses(House)

// The joined line has all that the two had. Whatever else it has is a number that has no known
// house, and that none of the other districts' lines claims.
pub spec fn is_safe(
  joined: Numbers,
  a: Numbers,
  b: Numbers,
  known: [House],
  rivals: [Numbers],
) -> Bool {
  every house: House {
    if a.has(house) or b.has(house) {
      joined.has(house)
    } else if joined.has(house) {
      not known.has(house) and every rival in rivals { not rival.has(house) }
    }
  }
}

pub fn obstacle(
  joined: Numbers,
  a: Numbers,
  b: Numbers,
  known: [House],
  rivals: [Numbers],
) -> Obstacle? {
  claim (result is none) == is_safe(joined, a, b, known, rivals)

  if known.first_where(house => gains(joined, a, b, house)) is some(house) {
    return :takes_known(house)
  }

  if first_lost(joined, a, b) is some(house) { return :loses(house) }
  for rival in rivals {
    if first_taken(joined, a, b, rival) is some(house) { return :takes_from_rival(house) }
  }

  none
}

fn gains(joined: Numbers, a: Numbers, b: Numbers, house: House) -> Bool {
  joined.has(house) and not a.has(house) and not b.has(house)
}

fn loses(joined: Numbers, a: Numbers, b: Numbers, house: House) -> Bool {
  not joined.has(house) and (a.has(house) or b.has(house))
}

fn first_lost(joined: Numbers, a: Numbers, b: Numbers) -> House? {
  claim if result is some(house) { loses(joined, a, b, house) }
  claim if result is none {
    every house: House { not loses(joined, a, b, house) }
  }

  landmarks_of([joined, a, b]).first_where(house => loses(joined, a, b, house))
}

fn first_taken(joined: Numbers, a: Numbers, b: Numbers, rival: Numbers) -> House? {
  claim if result is some(house) { gains(joined, a, b, house) and rival.has(house) }
  claim if result is none {
    every house: House { not (gains(joined, a, b, house) and rival.has(house)) }
  }

  landmarks_of([joined, a, b, rival])
    .first_where(house => gains(joined, a, b, house) and rival.has(house))
}
