fn respelled(clauses: Str) -> Text { read_street_line("Mill Road, {clauses}").numbers.label() }

// The part of the line that's blamed, and why.
fn complaint(line: Str) -> Text {
  _ = read_street_line(line) catch mistake {
    return "{line[mistake.start..mistake.end]}: {mistake.message}"
  }

  "none"
}

test "the line from the brief" {
  line = read_street_line("Mill Road, odd 1 to 47A, except 13")
  expect line.street_name == "Mill Road"
  expect line.numbers == Numbers {
    spans: [Span { side: :odd, from: House { number: 1 }, to: House { number: 47, suffix: 1 } }],
    exceptions: [Span.single(House { number: 13 })],
  }
}

test "other ways of writing ranges" {
  expect respelled("ODD 1-47a except 13 and 15") == "odd 1 to 47A, except 13, 15"
  expect respelled("2–8,\u{a0}10B, and 12 — 14") == "2 to 8, 10B, 12 to 14"
  expect respelled("even, odd 49 to end, except 4, except 6") == "even, odd 49 to end, except 4, 6"
  expect respelled("all except odd") == "all, except odd"
  expect respelled("1 to 9, odd 21 to 29, odd 31") == "all 1 to 9, odd 21 to 29, 31"
}

test "a mistake is explained, and its place is marked" {
  expect complaint("Mill Road") == "Mill Road: Write the street, a comma, and then its numbers."
  expect complaint(" , 4") == " , 4: Write the street, a comma, and then its numbers."
  expect complaint("Mill,") == "Mill,: A house number is missing at the end."
  expect complaint("Mill, 1 to") == "to: A house number is missing at the end."
  expect complaint("Mill, 1, except") == "except: A house number is missing at the end."
  expect complaint("Mill, 1 9") == "9: A comma or “to” is missing before this."
  expect complaint("Mill, odd 10A to 9") == "odd 10A to 9: This runs backward. 9 comes before 10A."
  expect complaint("Mill, odd 4") == "odd 4: 4 isn't odd."
  expect complaint("Mill, odd 1-9, 21-29") == "21-29: Say whether this range is odd, even or all."
  expect complaint("Rüe, 1 to 12é").starts_with("12é: Expected a house number")
  expect complaint("Mill, except 3").starts_with("except: Expected a house number")
}

test "a side that comes after its range isn't said to lack a comma" {
  (side, rest) = (each("odd", "even"), each("", ", 51", " except 13"))
  expect complaint("Mill, 1 to 47 {side}{rest}")
    == "{side}: Write “{side}” before its range. After a comma, it would mean that whole side."
  expect complaint("Mill, odd 1 to 9 even 2 to 8")
    == "even: A comma or “to” is missing before this."
}

test "a range after one odd house has to say its side too" {
  expect complaint("Mill, odd 1, 5 to 9") == "5 to 9: Say whether this range is odd, even or all."
  expect respelled("odd 1, 5, odd 7 to 9") == "1, 5, odd 7 to 9"
}

test "a range with no side is refused just if odd or even was said earlier in its list" {
  earlier =
    "{each("", "odd ", "even ", "all ")}{each("1", "2", "1A", "1 to 1", "2 to 2B", "1 to 9")}"
  list = "{each("", "all, except ")}{earlier}{each(", ", " and ", ", 15, ")}"
  if complaint("Mill, {list}20") != "none" { return }
  is_unclear = earlier.contains("odd") or earlier.contains("even")
  expect complaint("Mill, {list}20 to 29")
    == if is_unclear { "20 to 29: Say whether this range is odd, even or all." } else { "none" }
}

test "a whole side beside a range that names no side is refused, with what was probably meant" {
  (clauses, blamed, meant) = each(
    ("1 to 47, odd", "1 to 47, odd", "odd 1 to 47"),
    ("5, EVEN, 2–8a, 9", "EVEN, 2–8a", "even 2 to 8A"),
    ("1 to 20, odd and even", "1 to 20, odd", "all 1 to 20"),
    ("1 to 20, all", "1 to 20, all", "all 1 to 20"),
    ("all, 1 to 20", "all, 1 to 20", "all 1 to 20"),
    ("1 to 9, odd, 2 to 8, even", "1 to 9, odd", "odd 1 to 9"),
    ("4A to 4C, odd", "4A to 4C, odd", "all 4A to 4C"),
    ("all, except 1 to 9, odd", "1 to 9, odd", "odd 1 to 9"),
    ("all except 9 to end except odd", "9 to end except odd", "odd 9 to end"),
  )

  expect complaint("Mill, {clauses}")
    == "{blamed}: A side with no numbers is that whole side. Write “{meant}” instead, "
      + "or name the range's side too if the whole side is meant."
}

test "a whole side that “and” joins to a range is refused" {
  expect complaint("Mill, {each("", "4, ", "all, except ")}odd and even 1 to 20")
    == "odd and even 1 to 20: Give each side its own numbers, "
      + "or use a comma in place of “and” if the whole side is meant."
}

test "a comma in a large number is refused, before whatever mistake it leads to" {
  (clauses, blamed) = each(
    ("1 to 1,200", "1,200"),
    ("5 to 12,000A, 7", "12,000"),
    ("é, 1,3,500–600", "3,500"),
    ("odd, 1,201 to 1,209", "1,201"),
  )

  expect complaint("Rüe, {clauses}")
    == "{blamed}: Write a large number without a comma, as in 1200. "
      + "For two houses, put a space after the comma."
}

test "no house is read as two, when it's written as the page itself writes a count" (house: House) {
  written = house.label().replace("{house.number}", house.number.with_commas())
  for clauses in [written, "0 to {written}", "{written}-end", "all except 7, {written}, 5"] {
    expect (complaint("Route 9,{clauses}") == "none") == (house.number < 1000)
  }
}

test "a comma parts two houses unless it has a digit before it and just three digits after it" {
  (before, count) = (each("1", "1001", "1A", "1 ", "odd"), each(1..=5))
  (space, after) = (each("", " ", "\u{a0}"), each("", "B", ",7", " except 7"))
  is_split = before is "1" | "1001" and space == "" and count == 3
  line = "Route 9,{before},{space}{"2".repeat(count)}{after}"
  expect (complaint(line) != "none") == is_split
}

type Kind = whole_side | house | range

table Clause      | text: Str      | kind: Kind  | side: Str {
  odd_side        | "odd"          | :whole_side | "odd"
  even_side       | "Even"         | :whole_side | "even"
  street          | "all"          | :whole_side | "all"
  house           | "4"            | :house      | ""
  odd_house       | "odd 5A"       | :house      | "odd"
  house_to_itself | "7 to 7"       | :house      | ""
  range           | "1 to 20"      | :range      | ""
  letters         | "4A-4C"        | :range      | ""
  every_number    | "0 to end"     | :range      | ""
  odd_range       | "odd 0 to end" | :range      | "odd"
  full_range      | "all 3–9"      | :range      | "all"
}

table Joint  | text: Str {
  comma      | ", "
  bare_and   | " and "
  comma_and  | ", and "
  except     | " except "
  and_except | " and except "
}

type Later = List<(Joint, Clause)> where it.size <= 5

// A plain model of which lines are mistakes, which knows the clauses and never sees their text.
fn is_unclear(first: Clause, later: [(Joint, Clause)]) -> Bool {
  var lists: List<List<Clause>> = [[first], []], previous = first, has_said_a_side = false
  for (joint, clause) in later {
    if previous.side is "odd" | "even" { has_said_a_side = true }
    is_excepted = joint is :except | :and_except
    if is_excepted { has_said_a_side = false }
    if clause.kind == :range and clause.side == "" and has_said_a_side { return true }
    if previous.kind == :whole_side and joint == :bare_and and clause.kind == :range { return true }
    lists[if is_excepted or not lists[1].is_empty() { 1 } else { 0 }].push(clause)
    previous = clause
  }

  lists.any(
    list => list.any(it => it.kind == :whole_side)
      and list.any(it => it.kind == :range and it.side == "")
  )
}

fn expect_as_modeled(first: Clause, later: [(Joint, Clause)]) {
  clauses = first.text + later.map(((joint, clause)) => joint.text + clause.text).join("")
  expect (complaint("Mill, {clauses}") != "none") == is_unclear(first, later)
  if not is_unclear(first, later) { expect complaint("Mill, {respelled(clauses)}") == "none" }
}

test "any three clauses are refused just if they're unclear, and else can be written back" {
  first = each(Clause.all)
  steps = Joint.all.flat_map(joint => Clause.all.map(clause => (joint, clause)))
  for second in steps {
    for third in steps { expect_as_modeled(first, [second, third]) }
  }
}

test "a longer line is refused just if it's unclear, and else can be written back" (
  first: Clause,
  later: Later,
) {
  expect_as_modeled(first, later)
}

test "numbers that are written out read back with the same meaning" (numbers: Numbers, at: House) {
  spans = numbers.spans + numbers.exceptions
  has_an_empty_span =
    spans.any(span => span.from.number == span.to.number and not span.has(span.to))
  if numbers.spans.is_empty() or has_an_empty_span {
    expect complaint("Mill Road, {numbers.label()}") != "none"
    return
  }

  again = read_street_line("Mill Road, {numbers.label()}").numbers
  for house in spans.flat_map(span => [span.from, span.to, at]) {
    expect again.has(house) == numbers.has(house)
  }
}

test "any text is read or refused, with a mark that's inside it" (text: Text) {
  expect not complaint("Mill,{text}").is_empty()
}
