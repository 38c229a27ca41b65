// Finds the addresses that have changed between two versions of the texts.
import ./house { House }
import ./reading { key_for }
import ./register { Street }
import ./survey { Plot, Survey }
import ./verdict { Address, Verdict, is_key_of, key_of }

// A verdict is none if that version doesn't know the address. Each has its own version's spelling.
pub data Change { house: House, before: Verdict?, after: Verdict? }

pub table ChangeKind | label: Str {
  new                | "New"
  removed            | "Removed"
  moved              | "Moved"
  settled            | "Settled"
  unsettled          | "Unsettled"
}

pub fn Change.kind(self) -> ChangeKind {
  // Whatever the kind is called, an address that's left with no one district isn't shown as mended.
  claim if result is :moved | :settled { @after is some(:assigned(_)) }
  claim if result == :unsettled { @after is some(:gap) | some(:overlap(_)) }

  kind_between(@before, @after)
}

table kind_between(before: Verdict?, after: Verdict?) -> ChangeKind {
  none               | _                  => :new
  _                  | none               => :removed
  some(:assigned(_)) | some(:assigned(_)) => :moved
  _                  | some(:assigned(_)) => :settled
  _                  | _                  => :unsettled
}

// `houses` are those that either version knows. Both lists are in house order.
pub data ChangedStreet { key key: Text, name: Text, houses: List<House>, changes: List<Change> }

pub spec fn are_in_order(changes: [Change]) -> Bool {
  every later in 0..changes.size {
    every earlier in 0..later { changes[earlier].house < changes[later].house }
  }
}

pub spec fn ChangedStreet.is_well_formed(self) -> Bool {
  is_key_of(@key, @name)
    and are_in_order(@changes)
    and every it in @changes { @houses.has(it.house) }
}

pub fn ChangedStreet.change_at(self, house: House) -> Change? {
  claim if result is some(found) { found.house == house and @changes.has(found) }
  claim if result is none and are_in_order(@changes) {
    every it in @changes { it.house != house }
  }

  change = try @changes.get(@changes.partition_point(it => it.house < house))
  if change.house == house { change } else { none }
}

// What a version says of an address, which is none if it doesn't know it.
pub spec fn verdict_of(address: Address, surveys: [Survey]) -> Verdict? {
  verdict_in(plots_on(address.street, surveys), address.house)
}

spec fn plots_on(key: Text, surveys: [Survey]) -> [Plot] {
  at = surveys.find_where(it => it.street.key == key) else return []
  surveys[at].plots
}

spec fn verdict_in(plots: [Plot], house: House) -> Verdict? {
  at = plots.find_where(it => it.house == house) else return none
  plots[at].verdict
}

// Both versions know the address and the same districts claim it, or else neither knows it.
pub spec fn is_alike(before: Verdict?, after: Verdict?) -> Bool {
  if before is some(was) and after is some(now) {
    are_among(was.districts(), now.districts()) and are_among(now.districts(), was.districts())
  } else {
    before is none and after is none
  }
}

pub spec fn are_among(names: [Text], others: [Text]) -> Bool {
  every name in names {
    any other in others { key_for(name) == key_for(other) }
  }
}

pub spec fn has_changed(address: Address, before: [Survey], now: [Survey]) -> Bool {
  not is_alike(verdict_of(address, before), verdict_of(address, now))
}

pub spec fn has_no_street_twice(surveys: [Survey]) -> Bool {
  every later in 0..surveys.size {
    every earlier in 0..later { surveys[earlier].street.key != surveys[later].street.key }
  }
}

pub spec fn is_reported(address: Address, streets: [ChangedStreet]) -> Bool {
  any street in streets {
    street.key == address.street and street.reports(address.house)
  }
}

spec fn ChangedStreet.reports(self, house: House) -> Bool {
  any it in @changes { it.house == house }
}

// It has just the houses that differ between these plots, once each, with their verdicts in both.
spec fn ChangedStreet.is_between(self, before: [Plot], now: [Plot]) -> Bool {
  are_in_order(@changes)
    and (every it in @changes { it.is_from(before, now) })
    and every house: House {
      @reports(house) == not is_alike(verdict_in(before, house), verdict_in(now, house))
    }
}

spec fn Change.is_from(self, before: [Plot], now: [Plot]) -> Bool {
  @before == verdict_in(before, @house) and @after == verdict_in(now, @house)
}

spec fn are_ascending(plots: [Plot]) -> Bool {
  every later in 0..plots.size {
    every earlier in 0..later { plots[earlier].house < plots[later].house }
  }
}

// The streets are in their present order, followed by those that are gone, in their old order.
pub fn compare(before: [Survey], now: [Survey]) -> List<ChangedStreet> {
  spec are_sound = has_no_street_twice(before) and has_no_street_twice(now)

  // Every address that changed is reported, and no other is.
  claim if are_sound {
    every address: Address {
      is_reported(address, result) == has_changed(address, before, now)
    }
  }

  // None is reported twice, or under another street's name.
  claim every street in result { street.is_well_formed() }
  claim if are_sound { are_distinct(result) }

  // Each has its true before and after.
  claim if are_sound {
    every street in result {
      every it in street.changes {
        address = Address { street: street.key, house: it.house }
        it.before == verdict_of(address, before) and it.after == verdict_of(address, now)
      }
    }
  }

  streets = compare_all(before, now)
  changed = streets.filter(street => not street.changes.is_empty())
  prove every address: Address {
    if are_sound {
      is_reported(address, streets) == has_changed(address, before, now)
    }
  }

  changed
}

spec fn are_distinct(streets: [ChangedStreet]) -> Bool {
  every later in 0..streets.size {
    every earlier in 0..later { streets[earlier].key != streets[later].key }
  }
}

spec fn ChangedStreet.is_right(self, before: [Survey], now: [Survey]) -> Bool {
  @is_between(plots_on(@key, before), plots_on(@key, now))
}

spec fn have_all(streets: [ChangedStreet], surveys: [Survey]) -> Bool {
  every it in surveys {
    any street in streets { street.key == it.street.key }
  }
}

// Each street that either version has, even if nothing in it has changed.
fn compare_all(before: [Survey], now: [Survey]) -> List<ChangedStreet> {
  spec are_sound = has_no_street_twice(before) and has_no_street_twice(now)
  claim every street in result { street.is_well_formed() }
  claim have_all(result, before) and have_all(result, now)
  claim if are_sound { are_distinct(result) }
  claim if are_sound {
    every street in result { street.is_right(before, now) }
  }

  var streets = List<ChangedStreet>(), names = Names {}
  old_places = places_of(before)
  for at, it in now {
    invariant streets.size == at and every k in 0..at { streets[k].key == now[k].street.key }

    old_plots: [Plot] = if old_places.get(it.street.key) is some(place) {
      before[place].plots
    } else {
      []
    }

    streets.push(compare_street(it.street, old_plots, it.plots, edit names))
  }

  places = places_of(now)
  for at, it in before {
    invariant have_all(streets, before[..at]) and have_all(streets, now)
    invariant every street in streets {
      places.has(street.key) or any k in 0..at { before[k].street.key == street.key }
    }

    invariant if are_sound {
      every street in streets { street.is_right(before, now) }
    }

    if places.has(it.street.key) { continue }

    streets.push(compare_street(it.street, it.plots, [], edit names))
  }

  streets
}

fn places_of(surveys: [Survey]) -> Map<Text, Int> {
  claim every key, at in result { 0 <= at < surveys.size and surveys[at].street.key == key }
  claim every it in surveys { result.has(it.street.key) }

  var places = Map<Text, Int>()
  for at, it in surveys { places[it.street.key] = at }
  places
}

fn compare_street(street: Street, before: [Plot], now: [Plot], edit names: Names) -> ChangedStreet {
  proved require are_ascending(before) and are_ascending(now)
  claim result.key == street.key and result.is_well_formed() and result.is_between(before, now)

  pairs = side_by_side(before, now)
  var changes = List<Change>()
  for at, pair in pairs {
    invariant are_in_order(changes)
    invariant every it in changes { pairs[..at].has(it) and not is_alike(it.before, it.after) }
    invariant every it in pairs[..at] { is_alike(it.before, it.after) or changes.has(it) }

    if not names.are_alike(pair.before, pair.after) { changes.push(pair) }
  }

  ChangedStreet { key: street.key, name: street.name, houses: pairs.map(it => it.house), changes }
}

// Each house that either version knows, whether or not it has changed.
fn side_by_side(before: [Plot], now: [Plot]) -> List<Change> {
  proved require are_ascending(before) and are_ascending(now)
  claim are_in_order(result) and every it in result { it.is_from(before, now) }
  claim every plot in before {
    any it in result { it.house == plot.house }
  }

  claim every plot in now {
    any it in result { it.house == plot.house }
  }

  var pairs = List<Change>(), i = 0, j = 0
  while i < before.size or j < now.size {
    // The houses that are done come before all those that aren't.
    invariant every it in pairs {
      (i == before.size or it.house < before[i].house)
        and (j == now.size or it.house < now[j].house)
    }

    invariant every k in 0..i {
      any it in pairs { it.house == before[k].house }
    }

    invariant every k in 0..j {
      any it in pairs { it.house == now[k].house }
    }

    if j == now.size or (i < before.size and before[i].house < now[j].house) {
      pairs.push(Change { house: before[i].house, before: before[i].verdict, after: none })
      i += 1
    } else if i == before.size or now[j].house < before[i].house {
      pairs.push(Change { house: now[j].house, before: none, after: now[j].verdict })
      j += 1
    } else {
      pairs.push(Change { house: now[j].house, before: before[i].verdict, after: now[j].verdict })
      i += 1
      j += 1
    }
  }

  pairs
}

// Remembers the keys of districts' names, which are too slow to work out for every address.
type Names { keys: Map<Text, Text> = Map() }
  claim every name, key in @keys { key == key_for(name) }

fn Names.key(edit self, name: Str) -> Text {
  claim result == key_for(name)

  if @keys.get(name) is some(known) { return known }
  key = key_of(name)
  @keys[name] = key
  key
}

fn Names.are_alike(edit self, before: Verdict?, after: Verdict?) -> Bool {
  claim result == is_alike(before, after)

  if before == after { return true }
  (some(was), some(now)) = (before, after) else return false
  if was is :assigned(first) and now is :assigned(second) { return @key(first) == @key(second) }
  (old_names, new_names) = (was.districts(), now.districts())
  @finds_all(old_names, new_names) and @finds_all(new_names, old_names)
}

fn Names.finds_all(edit self, names: [Text], others: [Text]) -> Bool {
  claim result == are_among(names, others)

  var keys = List<Text>()
  for other in others { keys.push(@key(other)) }
  for name in names {
    if not keys.has(@key(name)) { return false }
  }

  true
}
