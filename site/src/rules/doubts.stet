// Finds lines that can be read, but may not mean what was intended. No strip would show these.
import unicode
import ./clauses { Fault, read_street_line, without_comment }
import ./landmarks { first_shared, meets }
import ./register { Register, first_idle_exception, read_one_address }
import ./span { Numbers }
import ./verdict { Rule }

pub data Doubt { line: Int, message: Text }

pub fn doubts_about(rules: [Rule], register: Register) -> List<Doubt> {
  var by_street = Map<Text, List<Rule>>(), doubts = List<Doubt>()
  for rule in rules {
    edit earlier = by_street.get_or_insert(rule.street, [])
    message = unknown_street(rule, register)
      else idle_exception(rule.numbers)
      else hidden_overlap(rule, earlier, register)
    if message is some(found) { doubts.push(Doubt { line: rule.line, message: found }) }
    earlier.push(rule)
  }

  doubts
}

fn unknown_street(rule: Rule, register: Register) -> Text? {
  if register.street(rule.street) is not none { return none }
  message = "No addresses are known on {rule.street_name}."
  likely = register.likeliest_name(rule.street) else return message
  "{message} Did you mean {likely}?"
}

// This catches "odd 1 to 9, except 5, even 2 to 8", where the last range was meant to be claimed.
fn idle_exception(numbers: Numbers) -> Text? {
  idle = try numbers.exceptions.first_where(exception => not meets(numbers, exception))
  "The exception {idle.label()} takes nothing out of this line's ranges."
}

// Two districts claim a number, but as no house has it, neither turns red.
fn hidden_overlap(rule: Rule, earlier: [Rule], register: Register) -> Text? {
  street = try register.street(rule.street)
  for other in earlier {
    if other.district == rule.district { continue }
    shared = first_shared(rule.numbers, other.numbers) else continue
    if street.houses.any(house => rule.numbers.has(house) and other.numbers.has(house)) { continue }
    return "{other.district} also claims {shared.label()}, on line {other.line}. No house is known there."
  }

  none
}

// A line that's at fault has its own remark already.
pub fn doubts_about_addresses(text: Str, faults: [Fault]) -> List<Doubt> {
  faulty = Set.of(faults.map(fault => Int(fault.line)))
  var doubts = List<Doubt>()
  for index, whole_line in text.split('\n').list() {
    if faulty.has(index + 1) { continue }
    line = without_comment(whole_line)
    message = made_up_street(line) else house_after_except(line) else continue
    doubts.push(Doubt { line: index + 1, message })
  }

  doubts
}

// This catches "12 A Mill Road" and "12 to 14 Mill Road", where the street takes part of the
// number.
fn made_up_street(line: Str) -> Text? {
  listing = try read_one_address(line)
  name = listing.street_name
  if not could_follow_number(unicode.words(name)[0]) { return none }
  "This is house {listing.numbers.label()} in a street called “{name}”. If that's wrong, write the "
    + "street, a comma, and then its numbers."
}

fn could_follow_number(word: Str) -> Bool {
  if word.char_count() == 1 and word.chars.all(unicode.is_letter) { return true }
  word.lower_ascii() is "to" | "and" | "-" | "&" or is_fraction(word)
}

fn is_fraction(word: Str) -> Bool {
  (top, some(bottom)) = word.cut('/')
    else return word.char_count() == 1 and word.chars.all(c => c is '¼'..='¾' | '⅐'..='⅞')

  top.parse_digits(10) is not none and bottom.parse_digits(10) is not none
}

// This catches "1 to 48, except 31, 49", where 49 was meant to be listed.
fn house_after_except(line: Str) -> Text? {
  // This runs at every key, so most lines aren't read again.
  if not line.lower_ascii().contains("except") { return none }
  listing = read_street_line(line) catch _ { return none }
  idle = try first_idle_exception(listing.numbers)
  "The exception {idle.label()} takes out no address of this line. Houses go before “except”."
}
