// Finds lines that can be read, but may not mean what was intended. No strip would show these.
import ./clauses { Fault }
import ./landmarks { first_shared, meets }
import ./register { Register }
import ./span { Numbers }
import ./verdict { Rule }

pub data Doubt { line: Int, message: Text }

pub fn doubts_about(rules: [Rule], register: Register) -> List<Doubt> {
  var by_street = Map<Text, List<Rule>>(), doubts = List<Doubt>()
  for rule in rules {
    edit earlier = by_street.get_or_insert(rule.street, [])
    message = unknown_street(rule, register)
      else idle_exception(rule.numbers)
      else hidden_overlap(rule, earlier, register)
    if message is some(found) { doubts.push(Doubt { line: rule.line, message: found }) }
    earlier.push(rule)
  }

  doubts
}

fn unknown_street(rule: Rule, register: Register) -> Text? {
  if register.street(rule.street) is not none { return none }
  message = "No addresses are known on {rule.street_name}."
  likely = register.likeliest_name(rule.street) else return message
  "{message} Did you mean {likely}?"
}

// This catches "odd 1 to 9, except 5, even 2 to 8", where the last range was meant to be claimed.
fn idle_exception(numbers: Numbers) -> Text? {
  idle = try numbers.exceptions.first_where(exception => not meets(numbers, exception))
  "The exception {idle.label()} takes nothing out of this line's ranges."
}

// Two districts claim a number, but as no house has it, neither turns red.
fn hidden_overlap(rule: Rule, earlier: [Rule], register: Register) -> Text? {
  street = try register.street(rule.street)
  for other in earlier {
    if other.district == rule.district { continue }
    shared = first_shared(rule.numbers, other.numbers) else continue
    if street.houses.any(house => rule.numbers.has(house) and other.numbers.has(house)) { continue }
    return "{other.district} also claims {shared.label()}, on line {other.line}. No house is known there."
  }

  none
}

pub fn doubts_about_addresses(_text: Str, _faults: [Fault]) -> List<Doubt> { [] }
