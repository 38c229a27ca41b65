// The tidy command, from text to text.
import ./join { Reach }
import ./merging { LeftApart, left_apart, merge }
import ./register { Register, Street }
import ./rewriting { Refusal, read_in_full, rewrite }
import ./sheet { Sheet }
import ./verdict { Address, Rule, is_claimed_by }

pub data Tidied { text: Text, joins: Int, left_apart: List<LeftApart> }

pub fn tidy(text: Str, register: Register, reach: Reach) -> Tidied {
  claim if succeeds {
    every address: Address {
      if register.knows(address) {
        is_same_at(address, Sheet.read(text).rules, Sheet.read(result.text).rules)
      }
    }
  }

  sheet = read_in_full(text, register)
  merged = merge(sheet.rules, register, reach)
  tidied = rewrite(text, sheet.rules, merged)

  // Merging is proved, but writing lines out isn't, so the new text is read back and compared.
  reread = Sheet.read(tidied)
  if not register.streets.all(street => agree_on(street, sheet.rules, reread.rules)) {
    fail Refusal.would_move_an_address
  }

  Tidied {
    text: tidied,
    joins: count_spans(sheet.rules) - count_spans(merged),
    left_apart: left_apart(merged, register),
  }
}

fn count_spans(rules: [Rule]) -> Int { rules.sum(rule => rule.numbers.spans.size) }

spec fn is_same_at(address: Address, before: [Rule], after: [Rule]) -> Bool {
  every district: Text {
    is_claimed_by(before, district, address) == is_claimed_by(after, district, address)
  }
}

fn agree_on(street: Street, before: [Rule], after: [Rule]) -> Bool {
  claim if result {
    every house in street.houses { is_same_at(street.address(house), before, after) }
  }

  earlier = before.filter(rule => rule.street == street.key)
  later = after.filter(rule => rule.street == street.key)
  street.houses.all(house => {
    address = street.address(house)
    keeps_claims(address, earlier, later) and keeps_claims(address, later, earlier)
  })
}

fn keeps_claims(address: Address, from: [Rule], to: [Rule]) -> Bool {
  from.all(rule => not rule.covers(address) or is_claimed_by(to, rule.district, address))
}
