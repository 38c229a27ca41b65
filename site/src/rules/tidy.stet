// The tidy command, from text to text.
import ./join { Reach }
import ./merging { LeftApart, keeps_districts, left_apart, merge }
import ./refusal { Refusal, read_in_full }
import ./register { Register, Street }
import ./rereading { same_entries_claim_alike }
import ./rewriting { rewrite }
import ./sheet { Sheet }
import ./verdict { Address, Rule, agree_at, is_same_at }

pub data Tidied { text: Text, joins: Int, left_apart: List<LeftApart> }

pub fn tidy(text: Str, register: Register, reach: Reach) -> Tidied {
  // It refuses only if a line can't be read, and it writes none that can't.
  claim succeeds == (Sheet.read(text).faults.is_empty() and register.faults.is_empty())
  claim if succeeds { Sheet.read(result.text).faults.is_empty() }

  // No known address moves, and nor does any other number that was claimed.
  claim if succeeds {
    keeps_districts(Sheet.read(text).rules, Sheet.read(result.text).rules, register)
  }

  claim if succeeds {
    every address: Address {
      if register.knows(address) {
        is_same_at(address, Sheet.read(text).rules, Sheet.read(result.text).rules)
      }
    }
  }

  sheet = read_in_full(text, register)
  merged = merge(sheet.rules, register, reach)
  tidied = rewrite(text, sheet.rules, merged)

  // This is proved never to refuse. It stays because no proof reads the JavaScript that's built.
  reread = Sheet.read(tidied)
  proof same_entries_claim_alike(reread.rules, merged)
  prove keeps_districts(sheet.rules, reread.rules, register)
  if not register.streets.all(street => agree_on(street, sheet.rules, reread.rules)) {
    fail Refusal.would_move_an_address
  }

  Tidied {
    text: tidied,
    joins: count_spans(sheet.rules) - count_spans(merged),
    left_apart: left_apart(merged, register),
  }
}

fn count_spans(rules: [Rule]) -> Int { rules.sum(rule => rule.numbers.spans.size) }

fn agree_on(street: Street, before: [Rule], after: [Rule]) -> Bool {
  claim result == every house in street.houses { is_same_at(street.address(house), before, after) }

  earlier = before.filter(rule => rule.street == street.key)
  later = after.filter(rule => rule.street == street.key)
  prove every house in street.houses {
    is_same_at(street.address(house), before, after)
      == is_same_at(street.address(house), earlier, later)
  }

  street.houses.all(house => agree_at(street.address(house), earlier, later))
}
