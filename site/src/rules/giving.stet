// Rewrites the ranges so that some houses belong to one district, and to no other.
import ./house { House }
import ./landmarks { meets }
import ./merging { join_pair }
import ./register { Register, Street }
import ./rewriting { Refusal, add_rule, read_in_full, rewrite }
import ./sheet { Sheet }
import ./span { Numbers, Span }
import ./verdict { Rule, judge }

pub data Gift { street: Street, houses: Span, district: Text }

// The district needs to have a heading in the text.
pub fn give(text: Str, register: Register, gift: Gift) -> Text {
  sheet = read_in_full(text, register)
  var rules = sheet.rules.map(rule => withdraw(rule, gift))
  unplaced = claim_for_district(edit rules, register, gift)
  var given = rewrite(text, sheet.rules, rules)
  if unplaced is some(rule) { given = add_rule(given, rule) }

  if not is_exact(gift, sheet.rules, Sheet.read(given).rules) { fail Refusal.would_move_an_address }
  given
}

// The house is in the gift, or within two numbers of one of its ends and beyond that end.
spec fn Gift.is_near(self, house: House) -> Bool {
  @houses.has(house)
    or (house < @houses.from and @houses.from.number - house.number <= 2)
    or (@houses.to < house and house.number - @houses.to.number <= 2)
}

// Another district's line loses the gift's known houses. It keeps its other known houses, and every
// number that isn't near the gift, and it gains nothing.
spec fn is_withdrawn(before: Rule, after: Rule, gift: Gift) -> Bool {
  if before.street != gift.street.key or before.district == gift.district { return after == before }
  after == Rule { ..before, numbers: after.numbers } and every house: House {
    (had, has) = (before.numbers.has(house), after.numbers.has(house))
    if gift.street.houses.has(house) {
      has == (had and not gift.houses.has(house))
    } else {
      has == had or (had and gift.is_near(house))
    }
  }
}

fn withdraw(rule: Rule, gift: Gift) -> Rule {
  claim is_withdrawn(rule, result, gift)
  claim if rule.numbers.is_writable() and gift.houses.is_writable() { result.numbers.is_writable() }

  if rule.street != gift.street.key or rule.district == gift.district { return rule }
  if not gift.reaches(rule.numbers) { return rule }
  var numbers = shorten_all(rule.numbers, gift)
  if gift.reaches(numbers) { numbers.exceptions.push(gift.houses) }
  Rule { ..rule, numbers }
}

fn Gift.known_houses(self) -> List<House> { @street.houses.filter(house => @houses.has(house)) }

fn Gift.reaches(self, numbers: Numbers) -> Bool {
  claim result == any house in @street.houses { @houses.has(house) and numbers.has(house) }

  @known_houses().any(house => numbers.has(house))
}

spec fn Gift.may_cut(self, house: House) -> Bool {
  if @street.houses.has(house) { @houses.has(house) } else { @is_near(house) }
}

// An exception goes too, once it takes nothing out.
fn shorten_all(numbers: Numbers, gift: Gift) -> Numbers {
  claim every house: House {
    result.has(house) == numbers.has(house) or (numbers.has(house) and gift.may_cut(house))
  }

  claim if numbers.is_writable() { result.is_writable() }

  var shorter = Numbers { spans: numbers.spans.filter_map(span => shorten(span, gift)) }
  shorter.exceptions = numbers.exceptions.filter(exception => meets(shorter, exception))
  shorter
}

// Cuts the gift off the end of a span, which reads better than an exception. It's only done if the
// next known house is next door, so that the span doesn't lose a stretch of unbuilt numbers too.
fn shorten(span: Span, gift: Gift) -> Span? {
  claim every house: House {
    has = result is some(shorter) and shorter.has(house)
    has == span.has(house) or (span.has(house) and gift.may_cut(house))
  }

  claim if span.is_writable() and result is some(shorter) { shorter.is_writable() }

  // A cut would take the other side of the street with it, which wasn't given.
  is_on_its_side = gift.houses.side == :both or gift.houses.side == span.side
  if not is_on_its_side and span.from.number != span.to.number { return span }

  kept = gift.street.houses.filter(house => span.has(house) and not gift.houses.has(house))
  (has_start, has_end) = (gift.houses.has(span.from), gift.houses.has(span.to))
  if kept.is_empty() {
    return if has_start and has_end { none } else { span }
  }

  (first, last) = (kept[0], kept[kept.size - 1])
  if has_end and last < gift.houses.from and gift.houses.from.number - last.number <= 2 {
    return span.between(span.from, last)
  }

  if has_start and gift.houses.to < first and first.number - gift.houses.to.number <= 2 {
    return span.between(first, span.to)
  }

  span
}

// Stretches one of the district's lines over the gift if that's safe, or returns a new line.
fn claim_for_district(edit rules: List<Rule>, register: Register, gift: Gift) -> Rule? {
  street = gift.street
  if gift.known_houses()
      .all(house => judge(rules, street.address(house)) == :assigned(gift.district)) {
    return none
  }

  added = rules.size
  rules.push(Rule {
    line: 0,
    district: gift.district,
    street: street.key,
    street_name: street.name,
    numbers: Numbers { spans: [gift.houses] },
  })

  for position in 0..added {
    if join_pair(edit rules, position, added, register, :touching) { break }
  }

  rest = rules.remove(added)
  if rest.numbers.spans.is_empty() { none } else { rest }
}

// The gift's houses are the district's alone, and the rest of the street is as it was.
fn is_exact(gift: Gift, before: [Rule], after: [Rule]) -> Bool {
  gift.street.houses.all(house => {
    address = gift.street.address(house)
    now = judge(after, address)
    if gift.houses.has(house) { return now == :assigned(gift.district) }
    now.districts().sorted() == judge(before, address).districts().sorted()
  })
}
