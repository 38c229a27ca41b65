// Decides which district has an address. Nothing else on the page makes that decision.
import unicode
import ./house { House }
import ./span { Numbers }
import ./wording { in_words }

// Two spellings of a name are the same name if they have the same key.
pub fn key_of(name: Str) -> Text { unicode.name_key(unicode.words(name).join(" ")) }

pub spec fn is_key_of(key: [u8], name: Str) -> Bool {
  key_of(name) returns _ and key_of(name) == key
}

// `street` is the key of the street's name.
pub data Address { street: Text, house: House }

// One line of ranges. `street` is the key of `street_name`, and lines count from 1.
pub data Rule { line: Int, district: Text, street: Text, street_name: Text, numbers: Numbers }

pub fn Rule.covers(self, address: Address) -> Bool {
  claim if @street == address.street { result == @numbers.has(address.house) } else { not result }

  @street == address.street and @numbers.has(address.house)
}

pub spec fn is_claimed_by(rules: [Rule], district: Str, address: Address) -> Bool {
  rules.any(rule => rule.district == district and rule.covers(address))
}

// The same districts claim the address in both.
pub spec fn is_same_at(address: Address, before: [Rule], after: [Rule]) -> Bool {
  every district: Text {
    is_claimed_by(before, district, address) == is_claimed_by(after, district, address)
  }
}

pub fn agree_at(address: Address, before: [Rule], after: [Rule]) -> Bool {
  claim result == is_same_at(address, before, after)

  keeps_claims(address, before, after) and keeps_claims(address, after, before)
}

fn keeps_claims(address: Address, from: [Rule], to: [Rule]) -> Bool {
  claim result == every district: Text {
    if is_claimed_by(from, district, address) { is_claimed_by(to, district, address) }
  }

  prove every rule in from {
    if rule.covers(address) { is_claimed_by(from, rule.district, address) }
  }

  from.all(
    rule => not rule.covers(address)
      or to.any(other => other.district == rule.district and other.covers(address))
  )
}

pub type Verdict = gap | assigned(district: Text) | overlap(districts: List<Text>)

// The districts that claim the address.
pub fn Verdict.districts(self) -> List<Text> {
  match self {
    :gap => []
    :assigned(district) => [district]
    :overlap(districts) => districts
  }
}

pub fn Verdict.label(self) -> Text {
  match self {
    :gap => "no district"
    :assigned(district) => district
    :overlap(districts) => "claimed by {in_words(districts)}"
  }
}

// The same for a sentence, to follow "is", "was" or "would be".
pub fn Verdict.standing(self) -> Text {
  if self is :overlap(_) { @label() } else { "in {@label()}" }
}

pub spec fn is_unclaimed(rules: [Rule], address: Address) -> Bool {
  every rule in rules { not rule.covers(address) }
}

// The district claims the address, and no other does.
pub spec fn is_alone(rules: [Rule], district: Text, address: Address) -> Bool {
  not is_unclaimed(rules, address) and every rule in rules {
    if rule.covers(address) { rule.district == district }
  }
}

pub spec fn is_disputed(rules: [Rule], address: Address) -> Bool {
  any a in rules {
    any b in rules {
      a.covers(address) and b.covers(address) and a.district != b.district
    }
  }
}

// What it means for a verdict to be the right one.
pub spec fn is_right(verdict: Verdict, rules: [Rule], address: Address) -> Bool {
  match verdict {
    :gap => every rule in rules { not rule.covers(address) }
    :assigned(district) => (any rule in rules { rule.covers(address) }) and every rule in rules {
      if rule.covers(address) { rule.district == district }
    }
    :overlap(districts) => districts.size >= 2
      and districts[0] != districts[1]
      and every district: Text {
        districts.has(district) == is_claimed_by(rules, district, address)
      }
  }
}

pub fn judge(rules: [Rule], address: Address) -> Verdict {
  claim is_right(result, rules, address)

  // An address that two districts claim is never given to either, whichever line comes first.
  claim every a in rules {
    every b in rules {
      if a.covers(address) and b.covers(address) and a.district != b.district {
        result is :overlap(_)
      }
    }
  }

  var districts = List<Text>()
  for rule in rules {
    if rule.covers(address) and not districts.has(rule.district) { districts.push(rule.district) }
  }

  match districts.size {
    0 => :gap
    1 => :assigned(districts[0])
    else => :overlap(districts)
  }
}
