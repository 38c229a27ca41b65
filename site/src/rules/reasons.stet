// Finds the lines that explain an address's verdict.
import ./house { House }
import ./span { Span }
import ./verdict { Address, Rule }

pub type Bearing =
  | claims(Span)
  | excepts(Span)
  | ends_before(House)
  | starts_after(House)
  | keeps_to_other_side(Span)

pub data Reason { line: Int, district: Text, bearing: Bearing }

// The lines that claim or except the address. If there are none, the lines that come closest.
pub fn reasons_for(rules: [Rule], address: Address) -> List<Reason> {
  on_street = rules.filter(rule => rule.street == address.street)
  direct = on_street.filter_map(rule => direct_reason(rule, address.house))
  if not direct.is_empty() { return direct }
  nearest = neighbors(on_street, address.house)
  if not nearest.is_empty() { return nearest }
  on_street.filter_map(rule => {
    span = try rule.numbers.spans.first_where(it => it.from <= address.house <= it.to)
    reason(rule, :keeps_to_other_side(span))
  })
}

fn reason(rule: Rule, bearing: Bearing) -> Reason {
  Reason { line: rule.line, district: rule.district, bearing }
}

fn direct_reason(rule: Rule, house: House) -> Reason? {
  span = try rule.numbers.spans.first_where(it => it.has(house))
  exception =
    rule.numbers.exceptions.first_where(it => it.has(house)) else return reason(rule, :claims(span))
  reason(rule, :excepts(exception))
}

// The last range to end before the house on its side of the street, and the first to start after.
fn neighbors(rules: [Rule], house: House) -> List<Reason> {
  var before: (House, Reason)? = none, after: (House, Reason)? = none
  for rule in rules {
    for span in rule.numbers.spans {
      if not span.reaches_side_of(house) { continue }
      if span.to < house and (before is none or before is some(best) and best.0 < span.to) {
        before = (span.to, reason(rule, :ends_before(span.to)))
      }

      if house < span.from and (after is none or after is some(best) and span.from < best.0) {
        after = (span.from, reason(rule, :starts_after(span.from)))
      }
    }
  }

  [before, after].filter_map(found => found?.1)
}
