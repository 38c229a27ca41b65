// Sums the changes up, as runs of neighbors and as each district's gains and losses.
import fields
import ./changes { Change, ChangedStreet, is_alike }
import ./house { House }
import ./span { Span }
import ./verdict { Verdict, key_of }

// Neighbors on one side of a street, which all have the same before and after.
pub data ChangeEntry { changes: List<Change> } where not changes.is_empty()

pub fn ChangeEntry.first(self) -> Change { @changes[0] }

pub fn ChangeEntry.span(self) -> Span {
  Span.along_side(@changes[0].house, @changes[@changes.size - 1].house)
}

pub fn entries_of(street: ChangedStreet) -> List<ChangeEntry> {
  // An entry has only real changes, which all have its before and after.
  claim every entry in result { entry.is_drawn_from(street) }

  // No change goes unlisted.
  claim every house in street.houses {
    if street.change_at(house) is some(change) {
      any entry in result { entry.changes.has(change) }
    }
  }

  entries = entries_along(street.houses.filter(house => house.is_odd()), street)
    + entries_along(street.houses.filter(house => not house.is_odd()), street)
  entries.sorted_by(entry => entry.changes[0].house)
}

spec fn ChangeEntry.is_drawn_from(self, street: ChangedStreet) -> Bool {
  every it in @changes { street.changes.has(it) and fare_alike(it, @changes[0]) }
}

fn entries_along(side: [House], street: ChangedStreet) -> List<ChangeEntry> {
  claim every entry in result { entry.is_drawn_from(street) }
  claim every house in side {
    if street.change_at(house) is some(change) {
      any entry in result { entry.changes.has(change) }
    }
  }

  var entries = List<ChangeEntry>(), run = List<Change>()
  for i, house in side {
    invariant run.is_empty()
      or (i < side.size
        and street.change_at(side[i]) is some(next)
        and every it in run { street.changes.has(it) and fare_alike(it, next) })
    invariant every k in 0..i {
      if street.change_at(side[k]) is some(it) {
        run.has(it) or any entry in entries { entry.changes.has(it) }
      }
    }

    change = street.change_at(house) else continue
    run.push(change)
    goes_on =
      i + 1 < side.size and street.change_at(side[i + 1]) is some(next) and fare_alike(change, next)
    if not goes_on { entries.push(ChangeEntry { changes: run.take() }) }
  }

  entries
}

fn fare_alike(a: Change, b: Change) -> Bool {
  claim if result { is_alike(a.before, b.before) and is_alike(a.after, b.after) }

  claimants(a.before) == claimants(b.before) and claimants(a.after) == claimants(b.after)
}

// One version spells each district in one way, but may name an overlap's in any order.
fn claimants(verdict: Verdict?) -> List<Text>? { verdict.map(it => it.districts().sorted()) }

pub data Balance { district: Text, gained: Int, lost: Int }
pub Balance is fields.Fields

// Each district that has gained or lost an address, in the order and spelling of `districts`. Those
// that are gone come after, in the order of `old_districts`.
pub fn balances(
  streets: [ChangedStreet],
  old_districts: [Text],
  districts: [Text],
) -> List<Balance> {
  var gains = Map<Text, Int>(), losses = Map<Text, Int>()
  for street in streets {
    for change in street.changes {
      if change.after is some(:assigned(district)) { gains.get_or_insert(district, 0) += 1 }
      if change.before is some(:assigned(district)) { losses.get_or_insert(district, 0) += 1 }
    }
  }

  var by_key = Map.of(
    districts,
    district => (
      key_of(district),
      Balance { district, gained: gains.get(district) else 0, lost: 0 },
    ),
  )

  for district in old_districts {
    edit balance = by_key.get_or_insert(key_of(district), Balance { district, gained: 0, lost: 0 })
    balance.lost = losses.get(district) else 0
  }

  by_key.values().filter(balance => balance.gained + balance.lost > 0)
}
