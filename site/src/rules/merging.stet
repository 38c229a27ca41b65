// Joins every pair of ranges that can safely be joined.
import ./house { House }
import ./join { Obstacle, Reach, obstacle, proposals, shortened }
import ./reading { are_writable }
import ./register { Register }
import ./rewriting { are_renumbered }
import ./span { Numbers }
import ./verdict { Address, Rule, is_claimed_by, is_disputed }

// Every known address is claimed by just the districts that claimed it before. So is every other
// address that was claimed at all, so no number changes hands where a house has yet to be built.
// A number that nobody claimed can go to one district, but never to two.
pub spec fn keeps_districts(before: [Rule], after: [Rule], register: Register) -> Bool {
  every address: Address {
    if register.knows(address) or before.any(rule => rule.covers(address)) {
      every district: Text {
        is_claimed_by(after, district, address) == is_claimed_by(before, district, address)
      }
    } else {
      not is_disputed(after, address)
    }
  }
}

// Nothing changes but what this rule's district has in its street.
pub spec fn keeps_others(before: [Rule], after: [Rule], rule: Rule) -> Bool {
  every address: Address {
    every district: Text {
      (address.street == rule.street and district == rule.district)
        or is_claimed_by(after, district, address) == is_claimed_by(before, district, address)
    }
  }
}

proof fn keeps_through(before: [Rule], between: [Rule], after: [Rule], register: Register) {
  require keeps_districts(before, between, register) and keeps_districts(between, after, register)
  claim keeps_districts(before, after, register)

  prove every address: Address {
    every rule in before {
      if rule.covers(address) { is_claimed_by(between, rule.district, address) }
    }
  }

  prove every address: Address {
    every rule in after {
      if rule.covers(address) { is_claimed_by(after, rule.district, address) }
    }
  }
}

// Each rule keeps its place in the list. One that was joined to another is left with no spans.
pub fn merge(rules: [Rule], register: Register, reach: Reach) -> List<Rule> {
  claim result.size == rules.size
  claim keeps_districts(rules, result, register)
  claim if are_writable(rules) { are_renumbered(rules, result) }

  var merged: List<Rule> = rules, is_shrinking = true
  while is_shrinking {
    is_shrinking = false
    for first in 0..rules.size {
      for second in first..rules.size {
        spec earlier = merged
        if join_pair(edit merged, first, second, register, reach) { is_shrinking = true }
        proof keeps_through(rules, earlier, merged, register)
      }
    }
  }

  merged
}

// Moves the rule at `second` into the one at `first`, if two of their spans can safely be one.
// If the two positions are the same, it joins such spans within that rule.
pub fn join_pair(
  edit rules: List<Rule>,
  first: Size,
  second: Size,
  register: Register,
  reach: Reach,
) -> Bool {
  require first < rules.size and second < rules.size
  claim rules.size == old rules.size
  claim keeps_districts(old rules, rules, register)
  claim keeps_others(old rules, rules, (old rules)[second])
  claim if result {
    first == second or rules[second].numbers.spans.is_empty()
  } else {
    rules == old rules
  }

  claim if are_writable(old rules) { are_renumbered(old rules, rules) }

  if not are_partners(rules[first], rules[second]) { return false }
  joined = proposals_for(rules, first, second, register, reach)
      .first_where(proposal => obstacle_to(proposal, rules, first, second, register) is none)
    else return false

  rules[second].numbers = Numbers { spans: [] }
  rules[first].numbers = joined
  true
}

fn are_partners(a: Rule, b: Rule) -> Bool { a.street == b.street and a.district == b.district }

fn proposals_for(
  rules: [Rule],
  first: Size,
  second: Size,
  register: Register,
  reach: Reach,
) -> List<Numbers> {
  require first < rules.size and second < rules.size

  rule = rules[first]
  if first != second { return proposals(rule.numbers, rules[second].numbers, reach) }
  if rule.numbers.spans.size < 2 { return [] }
  shorter = shortened(rule.numbers, reach, known_on(register, rule.street), rivals_of(rule, rules))
    else return []
  [shorter]
}

fn obstacle_to(
  joined: Numbers,
  rules: [Rule],
  first: Size,
  second: Size,
  register: Register,
) -> Obstacle? {
  require first < rules.size and second < rules.size

  (a, b) = (rules[first], rules[second])
  obstacle(joined, a.numbers, b.numbers, known_on(register, a.street), rivals_of(a, rules))
}

fn known_on(register: Register, street: Str) -> List<House> {
  claim every house: House {
    result.has(house) == register.knows(Address { street, house })
  }

  register.streets.filter(it => it.key == street).flat_map(it => it.houses)
}

fn rivals_of(rule: Rule, rules: [Rule]) -> List<Numbers> {
  claim every other in rules {
    if other.street == rule.street and other.district != rule.district { result.has(other.numbers) }
  }

  rules
    .filter(other => other.street == rule.street and other.district != rule.district)
    .map(other => other.numbers)
}

// Two lines, or two ranges on one line, that look as if they could be joined.
pub data LeftApart { first: Rule, second: Rule, obstacle: Obstacle }

// Says why each pair of ranges that touch is still a pair.
pub fn left_apart(merged: [Rule], register: Register) -> List<LeftApart> {
  var pairs = List<LeftApart>()
  for first, rule in merged {
    for second in first..merged.size {
      if not are_partners(rule, merged[second]) { continue }
      other: read Numbers? = if first == second { none } else { merged[second].numbers }
      proposal = proposals(rule.numbers, other, :touching).first() else continue
      reason = obstacle_to(proposal, merged, first, second, register) else continue
      pairs.push(LeftApart { first: rule, second: merged[second], obstacle: reason })
    }
  }

  pairs
}
