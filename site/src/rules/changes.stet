// Finds the addresses that have changed between two versions of the texts.
import ./house { House, in_order }
import ./register { Street }
import ./survey { Plot, Survey }
import ./verdict { Verdict, key_of }

// A verdict is none if that version doesn't know the address. Each has its own version's spelling.
pub data Change { house: House, before: Verdict?, after: Verdict? }

pub table Kind | label: Str {
  new          | "New"
  removed      | "Removed"
  moved        | "Moved"
  settled      | "Settled"
  unsettled    | "Unsettled"
}

pub fn Change.kind(self) -> Kind { kind_of(@before, @after) }

table kind_of(before: Verdict?, after: Verdict?) -> Kind {
  none               | _                  => :new
  _                  | none               => :removed
  some(:assigned(_)) | some(:assigned(_)) => :moved
  _                  | some(:assigned(_)) => :settled
  _                  | _                  => :unsettled
}

// `houses` are those that either version knows. Both lists are in house order.
pub data ChangedStreet { key key: Text, name: Text, houses: List<House>, changes: List<Change> }

pub fn ChangedStreet.change_at(self, house: House) -> Change? {
  change = try @changes.get(@changes.partition_point(it => it.house < house))
  if change.house == house { change } else { none }
}

// The streets are in their present order, followed by those that are gone, in their old order.
pub fn compare(before: [Survey], now: [Survey]) -> List<ChangedStreet> {
  var changed = List<ChangedStreet>(), names = Names {}
  for it in now {
    earlier = before.find_where(other => other.street.key == it.street.key)
    old_plots: [Plot] = if earlier is some(at) { before[at].plots } else { [] }
    changed.push(compare_street(it.street, old_plots, it.plots, edit names))
  }

  for it in before {
    if now.any(other => other.street.key == it.street.key) { continue }
    changed.push(compare_street(it.street, it.plots, [], edit names))
  }

  changed.retain(street => not street.changes.is_empty())
  changed
}

fn compare_street(street: Street, before: [Plot], now: [Plot], edit names: Names) -> ChangedStreet {
  houses = in_order(before.map(plot => plot.house) + now.map(plot => plot.house))
  var changes = List<Change>()
  for house in houses {
    change = Change { house, before: verdict_at(before, house), after: verdict_at(now, house) }
    if not names.are_alike(change.before, change.after) { changes.push(change) }
  }

  ChangedStreet { key: street.key, name: street.name, houses, changes }
}

fn verdict_at(plots: [Plot], house: House) -> Verdict? {
  plot = try plots.get(plots.partition_point(it => it.house < house))
  if plot.house == house { plot.verdict } else { none }
}

// Remembers the keys of districts' names, which are too slow to work out for every address.
type Names { keys: Map<Text, Text> = Map() }

fn Names.key(edit self, name: Str) -> Text {
  if @keys.get(name) is some(known) { return known }
  key = key_of(name)
  @keys[name] = key
  key
}

// Both versions know the address and the same districts claim it, or else neither knows it.
fn Names.are_alike(edit self, before: Verdict?, after: Verdict?) -> Bool {
  if before == after { return true }
  (some(was), some(now)) = (before, after) else return false
  old_keys = was.districts().map(name => @key(name))
  new_keys = now.districts().map(name => @key(name))
  old_keys.all(key => new_keys.has(key)) and new_keys.all(key => old_keys.has(key))
}
