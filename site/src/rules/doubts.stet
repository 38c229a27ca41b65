// Finds lines that can be read, but may not mean what was intended.
import unicode
import ./house { House }
import ./landmarks { first_shared, meets }
import ./register { KnownLine, Register, houses_in, is_too_long, stands_for }
import ./span { Numbers, Span }
import ./verdict { Rule }

pub data Doubt { line: Int, message: Text }

pub fn doubts_about(rules: [Rule], register: Register) -> List<Doubt> {
  var by_street = Map<Text, List<Rule>>(), doubts = List<Doubt>()
  for rule in rules {
    edit earlier = by_street.get_or_insert(rule.street, [])
    message = unknown_street(rule, register)
      else range_after_except(rule.numbers)
      else hidden_overlap(rule, earlier, register)
    if message is some(found) { doubts.push(Doubt { line: rule.line, message: found }) }
    earlier.push(rule)
  }

  doubts
}

fn unknown_street(rule: Rule, register: Register) -> Text? {
  if register.street(rule.street) is not none { return none }
  message = "No addresses are known on {rule.street_name}."
  likely = register.likeliest_name(rule.street) else return message
  "{message} Did you mean {likely}?"
}

// Two districts claim a number, but as no house has it, neither turns red.
fn hidden_overlap(rule: Rule, earlier: [Rule], register: Register) -> Text? {
  street = try register.street(rule.street)
  for other in earlier {
    if other.district == rule.district { continue }
    shared = first_shared(rule.numbers, other.numbers) else continue
    if street.houses.any(house => rule.numbers.has(house) and other.numbers.has(house)) { continue }
    return "{other.district} also claims {shared.label()}, on line {other.line}. No house is known there."
  }

  none
}

pub fn doubts_about_addresses(lines: [KnownLine]) -> List<Doubt> {
  lines.filter_map(known => Doubt {
    line: known.line,
    message: try (made_up_street(known) else house_after_except(known.numbers)),
  })
}

// This catches "12 A Mill Road" and "12 to 14 Mill Road", where the street takes part of the
// number.
fn made_up_street(known: KnownLine) -> Text? {
  name = known.street_name
  if not known.is_number_first or not could_follow_number(unicode.words(name)[0]) { return none }
  "This is house {known.numbers.label()} in a street called “{name}”. If that's wrong, write the "
    + "street, a comma, and then its numbers."
}

fn could_follow_number(word: Str) -> Bool {
  if word.char_count() == 1 and word.chars.all(unicode.is_letter) { return true }
  word.lower_ascii() is "to" | "and" | "-" | "&" or is_fraction(word)
}

fn is_fraction(word: Str) -> Bool {
  (top, some(bottom)) = word.cut('/')
    else return word.char_count() == 1 and word.chars.all(c => c is '¼'..='¾' | '⅐'..='⅞')

  top.parse_digits(10) is not none and bottom.parse_digits(10) is not none
}

// An exception that takes nothing out was likely meant to go before "except". The ranges and the
// known addresses each need their own check, since the same words mean more in one than the other.
// "1 to 48" claims 12A but doesn't list it, so "except 12A" is idle only in the known addresses.

// This catches "odd 1 to 9, except 5, even 2 to 8", where the last range was meant to be claimed.
fn range_after_except(numbers: Numbers) -> Text? {
  idle = try numbers.exceptions.first_where(exception => not meets(numbers, exception))
  "The exception {idle.label()} takes nothing out of this line's ranges."
}

// This catches "1 to 48, except 31, 49", where 49 was meant to be listed.
fn house_after_except(numbers: Numbers) -> Text? {
  idle = try first_idle_exception(numbers)
  "The exception {idle.label()} takes out no address of this line. Houses go before “except”."
}

// The first exception that has none of the addresses that a known line's ranges stand for.
fn first_idle_exception(numbers: Numbers) -> Span? {
  claim if result is some(idle) {
    numbers.exceptions.has(idle) and not takes_out(idle, numbers)
  }

  claim if result is none and numbers.spans.all(span => not is_too_long(span)) {
    every exception in numbers.exceptions { takes_out(exception, numbers) }
  }

  // This runs at every key, so a line's houses are only listed if they have to be.
  if numbers.exceptions.is_empty() { return none }
  listed = try houses_in(Numbers { spans: numbers.spans })
  numbers.exceptions.first_where(exception => not listed.any(house => exception.has(house)))
}

spec fn takes_out(exception: Span, numbers: Numbers) -> Bool {
  any house: House {
    exception.has(house) and stands_for(Numbers { spans: numbers.spans }, house)
  }
}
