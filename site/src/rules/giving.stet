// Rewrites the ranges so that some houses belong to one district, and to no other.
import ./house { House }
import ./landmarks { first_shared, meets }
import ./merging { join_pair, keeps_districts, keeps_others }
import ./reading { are_writable, entry_of, is_street_name, reading_of }
import ./refusal { Refusal, read_in_full }
import ./register { Register, Street }
import ./rereading { claim_alike, same_entries_claim_alike }
import ./rewriting { add_rule, are_renumbered, rewrite, written_entries }
import ./sheet { Sheet }
import ./span { Numbers, Span }
import ./verdict { Address, Rule, agree_at, is_alone, is_claimed_by, is_unclaimed, judge }

pub data Gift { street: Street, houses: Span, district: Text }

// A line could say it, under a heading that the text already has.
spec fn Gift.can_be_written(self, text: [u8], register: Register) -> Bool {
  register.streets.has(@street)
    and is_street_name(@street.name)
    and @houses.is_writable()
    and reading_of(text.parts('\n')).headings.has(@district)
}

// The gift's known houses are the district's alone, and the street's other houses are as they were.
spec fn Gift.moves_just_its_houses(self, before: [Rule], after: [Rule]) -> Bool {
  every house in @street.houses { @is_exact_at(@street.address(house), before, after) }
}

spec fn Gift.is_exact_at(self, address: Address, before: [Rule], after: [Rule]) -> Bool {
  every district: Text {
    is_claimed_by(after, district, address)
      == if @houses.has(address.house) {
        district == @district
      } else {
        is_claimed_by(before, district, address)
      }
  }
}

// Nothing changes in another street. In this one, a number that isn't near the gift keeps its
// districts, though if it had none, a range that's stretched may take it in.
spec fn Gift.spares_the_rest(self, before: [Rule], after: [Rule]) -> Bool {
  every address: Address {
    every district: Text {
      is_claimed_by(after, district, address) == is_claimed_by(before, district, address)
        or (address.street == @street.key
          and (@is_near(address.house)
            or (district == @district and is_unclaimed(before, address))))
    }
  }
}

// Built or not, a number in the gift has no other district. Elsewhere, a number that two districts
// claim was theirs before.
spec fn Gift.makes_no_overlap(self, before: [Rule], after: [Rule]) -> Bool {
  every address: Address {
    every a: Text {
      every b: Text {
        if address.street == @street.key and @houses.has(address.house) {
          a == @district or not is_claimed_by(after, a, address)
        } else if a != b and is_claimed_by(after, a, address) and is_claimed_by(after, b, address) {
          is_claimed_by(before, a, address)
        }
      }
    }
  }
}

// The district has each of the gift's plain numbers, whether or not a house is known there.
spec fn Gift.is_handed_over(self, rules: [Rule]) -> Bool {
  every house: House {
    if house.suffix == 0 and @houses.has(house) {
      is_claimed_by(rules, @district, @street.address(house))
    }
  }
}

pub fn give(text: Str, register: Register, gift: Gift) -> Text {
  spec before = Sheet.read(text)
  spec is_readable = before.faults.is_empty() and register.faults.is_empty()
  claim if succeeds {
    is_readable and gift.moves_just_its_houses(before.rules, Sheet.read(result).rules)
  }

  claim if is_readable and gift.can_be_written(text, register) {
    succeeds
      and Sheet.read(result).faults.is_empty()
      and gift.spares_the_rest(before.rules, Sheet.read(result).rules)
      and gift.makes_no_overlap(before.rules, Sheet.read(result).rules)
      and gift.is_handed_over(Sheet.read(result).rules)
  }

  sheet = read_in_full(text, register)
  (rules, unplaced) = plan(sheet.rules, register, gift)
  var given = rewrite(text, sheet.rules, rules)
  if unplaced is some(rule) { given = add_rule(given, rule) }

  // This only refuses a gift that can't be written, as when its district has no heading.
  reread = Sheet.read(given)
  spec planned = together(rules, unplaced)
  prove if gift.can_be_written(text, register) {
    reread.faults.is_empty() and claim_alike(reread.rules, planned)
  } by {
    prove is_permutation(reread.rules.map(entry_of), written_entries(planned))
    same_entries_claim_alike(reread.rules, planned)
  }

  if not is_exact(gift, sheet.rules, reread.rules) { fail Refusal.would_move_an_address }
  given
}

spec fn together(rules: [Rule], unplaced: Rule?) -> [Rule] {
  if unplaced is some(rule) { rules + [rule] } else { rules }
}

// What becomes of each rule, and the new one if the gift needs a line of its own.
fn plan(before: [Rule], register: Register, gift: Gift) -> (List<Rule>, Rule?) {
  claim result.0.size == before.size and (result.1 is none or result.1 == gift.rule())
  claim if are_writable(before) and gift.houses.is_writable() { are_renumbered(before, result.0) }
  claim if register.streets.has(gift.street) {
    gift.moves_just_its_houses(before, together(result.0, result.1))
  }

  claim gift.spares_the_rest(before, together(result.0, result.1))
  claim gift.makes_no_overlap(before, together(result.0, result.1))
  claim gift.is_handed_over(together(result.0, result.1))

  var rules = withdraw_all(before, gift)
  if gift.is_already_held(rules) { return (rules, none) }

  spec widened = rules + [gift.rule()]
  proof adding_the_gift_is_exact(gift, before, rules)
  unplaced = place(edit rules, gift.rule(), register)
  proof joining_keeps_it_exact(gift, before, widened, together(rules, unplaced), register)
  (rules, unplaced)
}

// The district has the gift's known houses and its plain numbers, so it needs no new range.
fn Gift.is_already_held(self, rules: [Rule]) -> Bool {
  claim if result {
    @is_handed_over(rules) and every house in @street.houses {
      if @houses.has(house) { is_claimed_by(rules, @district, @street.address(house)) }
    }
  }

  own = rules.filter(rule => rule.street == @street.key and rule.district == @district)
  @street.houses.all(house => @is_kept_by(own, house))
    and every number in @houses.from.number..=@houses.to.number {
      @is_kept_by(own, House { number })
    }
}

fn Gift.is_kept_by(self, own: [Rule], house: House) -> Bool {
  not @houses.has(house) or own.any(rule => rule.numbers.has(house))
}

fn Gift.rule(self) -> Rule {
  Rule {
    line: 0,
    district: @district,
    street: @street.key,
    street_name: @street.name,
    numbers: Numbers { spans: [@houses] },
  }
}

// No other district has any of the gift now.
spec fn Gift.is_freed(self, before: [Rule], after: [Rule]) -> Bool {
  every address: Address {
    every district: Text {
      (had, has) =
        (is_claimed_by(before, district, address), is_claimed_by(after, district, address))
      if address.street != @street.key or district == @district {
        has == had
      } else {
        @leaves(address.house, had, has)
      }
    }
  }
}

fn withdraw_all(rules: [Rule], gift: Gift) -> List<Rule> {
  claim result.size == rules.size and gift.is_freed(rules, result)
  claim if are_writable(rules) and gift.houses.is_writable() { are_renumbered(rules, result) }

  withdrawn = rules.map(rule => withdraw(rule, gift))
  withdrawn
}

proof fn adding_the_gift_is_exact(gift: Gift, before: [Rule], freed: [Rule]) {
  require gift.is_freed(before, freed)
  claim gift.moves_just_its_houses(before, freed + [gift.rule()])
  claim gift.spares_the_rest(before, freed + [gift.rule()])
  claim gift.makes_no_overlap(before, freed + [gift.rule()])
  claim gift.is_handed_over(freed + [gift.rule()])
}

proof fn joining_keeps_it_exact(
  gift: Gift,
  before: [Rule],
  widened: [Rule],
  after: [Rule],
  register: Register,
) {
  require gift.moves_just_its_houses(before, widened) and gift.spares_the_rest(before, widened)
  require gift.makes_no_overlap(before, widened) and gift.is_handed_over(widened)
  require keeps_districts(widened, after, register) and keeps_others(widened, after, gift.rule())
  claim if register.streets.has(gift.street) { gift.moves_just_its_houses(before, after) }
  claim gift.spares_the_rest(before, after)
  claim gift.makes_no_overlap(before, after) and gift.is_handed_over(after)

  prove every address: Address {
    every rule in before {
      if rule.covers(address) { is_claimed_by(before, rule.district, address) }
    }
  }
}

// The house is in the gift, or has a letter and is within two numbers past one of the gift's ends.
spec fn Gift.is_near(self, house: House) -> Bool {
  is_next_door = (house < @houses.from and @houses.from.number - house.number <= 2)
    or (@houses.to < house and house.number - @houses.to.number <= 2)
  @houses.has(house) or (house.suffix > 0 and is_next_door)
}

// Another district loses the gift, built or not. It keeps its other known houses, and every number
// that isn't near the gift, and it gains nothing.
spec fn Gift.leaves(self, house: House, had: Bool, has: Bool) -> Bool {
  if @houses.has(house) { return not has }
  has == had or (had and @is_near(house) and not @street.houses.has(house))
}

spec fn is_withdrawn(before: Rule, after: Rule, gift: Gift) -> Bool {
  if before.street != gift.street.key or before.district == gift.district { return after == before }
  after == Rule { ..before, numbers: after.numbers } and every house: House {
    gift.leaves(house, before.numbers.has(house), after.numbers.has(house))
  }
}

fn withdraw(rule: Rule, gift: Gift) -> Rule {
  claim is_withdrawn(rule, result, gift)
  claim if rule.numbers.is_writable() and gift.houses.is_writable() { result.numbers.is_writable() }

  if rule.street != gift.street.key or rule.district == gift.district { return rule }
  if not gift.reaches(rule.numbers) { return rule }
  var numbers = shorten_all(rule.numbers, gift)
  if gift.reaches(numbers) { numbers.exceptions.push(gift.houses) }
  Rule { ..rule, numbers }
}

fn Gift.reaches(self, numbers: Numbers) -> Bool {
  claim result == any house: House { @houses.has(house) and numbers.has(house) }

  first_shared(Numbers { spans: [@houses] }, numbers) is not none
}

spec fn Gift.may_cut(self, house: House) -> Bool {
  if @street.houses.has(house) { @houses.has(house) } else { @is_near(house) }
}

// An exception goes too, once it takes nothing out.
fn shorten_all(numbers: Numbers, gift: Gift) -> Numbers {
  claim every house: House {
    result.has(house) == numbers.has(house) or (numbers.has(house) and gift.may_cut(house))
  }

  claim if numbers.is_writable() { result.is_writable() }

  var shorter = Numbers { spans: numbers.spans.filter_map(span => shorten(span, gift)) }
  shorter.exceptions = numbers.exceptions.filter(exception => meets(shorter, exception))
  shorter
}

// Cuts the gift off the end of a span, which reads better than an exception. It's only done if the
// next known house is next door, so that the span doesn't lose an unbuilt number too.
fn shorten(span: Span, gift: Gift) -> Span? {
  claim every house: House {
    has = result is some(shorter) and shorter.has(house)
    has == span.has(house) or (span.has(house) and gift.may_cut(house))
  }

  claim if span.is_writable() and result is some(shorter) { shorter.is_writable() }

  // A cut would take the other side of the street with it, which wasn't given.
  is_on_its_side = gift.houses.side == :both or gift.houses.side == span.side
  if not is_on_its_side and span.from.number != span.to.number { return span }

  kept = gift.street.houses.filter(house => span.has(house) and not gift.houses.has(house))
  (has_start, has_end) = (gift.houses.has(span.from), gift.houses.has(span.to))
  if kept.is_empty() {
    return if has_start and has_end { none } else { span }
  }

  (first, last) = (kept[0], kept[kept.size - 1])
  if has_end and are_next_door(last, gift.houses.from, span) {
    return span.between(span.from, last)
  }

  if has_start and are_next_door(gift.houses.to, first, span) {
    return span.between(first, span.to)
  }

  span
}

// Whatever the span has between the two houses is a letter.
fn are_next_door(low: House, high: House, span: Span) -> Bool {
  if high <= low or high.number - low.number > 2 { return false }
  every number in low.number + 1..=high.number {
    House { number } == high or not span.has(House { number })
  }
}

// Stretches one of the district's lines over the new one if that's safe, or else returns it.
fn place(edit rules: List<Rule>, new: Rule, register: Register) -> Rule? {
  claim rules.size == old rules.size and (result is none or result == new)
  claim keeps_districts(old rules + [new], together(rules, result), register)
  claim keeps_others(old rules + [new], together(rules, result), new)
  claim if are_writable(old rules) and new.numbers.is_writable() {
    are_renumbered(old rules, rules)
  }

  added = rules.size
  rules.push(new)
  for position in 0..added {
    invariant rules == old rules + [new]

    if join_pair(edit rules, position, added, register, :touching) {
      prove claim_alike(rules[..added], rules)
      rules.truncate(added)
      return none
    }
  }

  rules.pop()
}

fn is_exact(gift: Gift, before: [Rule], after: [Rule]) -> Bool {
  claim result == gift.moves_just_its_houses(before, after)

  gift.street.houses.all(house => is_exact_for(gift.street.address(house), gift, before, after))
}

fn is_exact_for(address: Address, gift: Gift, before: [Rule], after: [Rule]) -> Bool {
  claim result == gift.is_exact_at(address, before, after)

  prove every rule in after {
    if rule.covers(address) { is_claimed_by(after, rule.district, address) }
  }

  prove is_claimed_by(after, gift.district, address) or not is_alone(after, gift.district, address)
  if gift.houses.has(address.house) { return judge(after, address) == :assigned(gift.district) }
  agree_at(address, before, after)
}
