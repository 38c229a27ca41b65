// Finds the addresses that have changed between two versions of the texts.
import ./house { House }
import ./register { Street }
import ./survey { Plot, Survey }
import ./verdict { Verdict, key_of }

// A verdict is none if that version doesn't know the address. Each has its own version's spelling.
pub data Change { house: House, before: Verdict?, after: Verdict? }

pub table Kind | label: Str {
  new          | "New"
  removed      | "Removed"
  moved        | "Moved"
  settled      | "Settled"
  unsettled    | "Unsettled"
}

pub fn Change.kind(self) -> Kind { kind_of(@before, @after) }

table kind_of(before: Verdict?, after: Verdict?) -> Kind {
  none               | _                  => :new
  _                  | none               => :removed
  some(:assigned(_)) | some(:assigned(_)) => :moved
  _                  | some(:assigned(_)) => :settled
  _                  | _                  => :unsettled
}

// `houses` are those that either version knows. Both lists are in house order.
pub data ChangedStreet { key key: Text, name: Text, houses: List<House>, changes: List<Change> }

pub fn ChangedStreet.change_at(self, house: House) -> Change? {
  change = try @changes.get(@changes.partition_point(it => it.house < house))
  if change.house == house { change } else { none }
}

// The streets are in their present order, followed by those that are gone, in their old order.
pub fn compare(before: [Survey], now: [Survey]) -> List<ChangedStreet> {
  var changed = List<ChangedStreet>(), names = Names {}
  old_places = places_of(before)
  for it in now {
    old_plots: [Plot] = if old_places.get(it.street.key) is some(at) {
      before[at].plots
    } else {
      []
    }

    changed.push(compare_street(it.street, old_plots, it.plots, edit names))
  }

  places = places_of(now)
  for it in before {
    if not places.has(it.street.key) {
      changed.push(compare_street(it.street, it.plots, [], edit names))
    }
  }

  changed.retain(street => not street.changes.is_empty())
  changed
}

fn places_of(surveys: [Survey]) -> Map<Text, Int> {
  var places = Map<Text, Int>()
  for at, it in surveys { places[it.street.key] = at }
  places
}

fn compare_street(street: Street, before: [Plot], now: [Plot], edit names: Names) -> ChangedStreet {
  var changes = side_by_side(before, now)
  houses = changes.map(it => it.house)
  changes.retain(it => not names.are_alike(it.before, it.after))
  ChangedStreet { key: street.key, name: street.name, houses, changes }
}

// Each house that either version knows, whether or not it has changed.
fn side_by_side(before: [Plot], now: [Plot]) -> List<Change> {
  var pairs = List<Change>(), i = 0, j = 0
  while i < before.size or j < now.size {
    if j == now.size or (i < before.size and before[i].house < now[j].house) {
      pairs.push(Change { house: before[i].house, before: before[i].verdict, after: none })
      i += 1
    } else if i == before.size or now[j].house < before[i].house {
      pairs.push(Change { house: now[j].house, before: none, after: now[j].verdict })
      j += 1
    } else {
      pairs.push(Change { house: now[j].house, before: before[i].verdict, after: now[j].verdict })
      i += 1
      j += 1
    }
  }

  pairs
}

// Remembers the keys of districts' names, which are too slow to work out for every address.
type Names { keys: Map<Text, Text> = Map() }

fn Names.key(edit self, name: Str) -> Text {
  if @keys.get(name) is some(known) { return known }
  key = key_of(name)
  @keys[name] = key
  key
}

// Both versions know the address and the same districts claim it, or else neither knows it.
fn Names.are_alike(edit self, before: Verdict?, after: Verdict?) -> Bool {
  if before == after { return true }
  (some(was), some(now)) = (before, after) else return false
  if was is :assigned(first) and now is :assigned(second) { return @key(first) == @key(second) }
  old_keys = was.districts().map(name => @key(name))
  new_keys = now.districts().map(name => @key(name))
  old_keys.all(key => new_keys.has(key)) and new_keys.all(key => old_keys.has(key))
}
