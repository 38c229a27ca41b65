import ./changes { compare }
import ./region { all_given_to, largest_addresses }
import ./revisions { Fate, Revision, surveys_of }
import ./sheet { Sheet }
import ./worlds { District }

// Each version is its known addresses and its ranges.
fn listed(before: (Str, Str), now: (Str, Str)) -> List<Text> {
  compare(surveys_of(before.0, before.1), surveys_of(now.0, now.1))
    .flat_map(entries_of)
    .map(it => "{it.span().label()} {it.first().kind().label} ({it.changes.size})")
}

test "any other address on that side, in either version, breaks a run" {
  (before, now) = ("[North]\nQuay, all", "[North]\nQuay, 5, even\n[South]\nQuay, odd, except 5")
  (with_five, without_five) = ("Quay, 1 to 9", "Quay, 1 to 9, except 5")
  expect listed((with_five, before), (with_five, now))
    == ["odd 1 to 3 Moved (2)", "odd 7 to 9 Moved (2)"]
  expect listed((with_five, before), (without_five, now))
    == ["odd 1 to 3 Moved (2)", "5 Removed (1)", "odd 7 to 9 Moved (2)"]
  expect listed((without_five, before), (with_five, now))
    == ["odd 1 to 3 Moved (2)", "5 New (1)", "odd 7 to 9 Moved (2)"]
  expect listed((without_five, before), (without_five, now)) == ["odd 1 to 9 Moved (4)"]
}

test "neighbors with the same claimants are one entry, whichever line claims each first" {
  overlaps = "[A]\nQuay, 1\n[B]\nQuay, odd\n[A]\nQuay, 3\n[C]\nQuay, 5"
  expect listed(("Quay, 1, 3, 5", ""), ("Quay, 1, 3, 5", overlaps))
    == ["odd 1 to 3 Unsettled (2)", "5 Unsettled (1)"]
}

test "a district has one balance however it's spelled, and those that are gone come last" {
  before =
    surveys_of("Quay, 1 to 5", "[Gone]\nQuay, 1 to 2\n[north]\nQuay, 3 to 4\n[Still]\nQuay, 5")
  now = surveys_of(
    "Quay, 1 to 5",
    "[Still]\nQuay, 5\n[South]\nQuay, 2 to 3\n[NORTH]\nQuay, 1 to 2, 4",
  )
  found = balances(compare(before, now), ["Gone", "north", "Still"], ["Still", "South", "NORTH"])
  expect found.map(it => (it.district, it.gained, it.lost))
    == [("South", 1, 0), ("NORTH", 1, 1), ("Gone", 0, 2)]
}

// Each changed address joins the run of the address before it on its side, if that fared the same.
fn plain_runs(fates: [Fate]) -> List<List<Fate>> {
  var runs = List<List<Fate>>()
  for i, fate in fates {
    if fate.before == fate.after { continue }
    neighbor = fates[..i].last_where(
      it => it.road == fate.road and it.door.number % 2 == fate.door.number % 2
    )
    if neighbor is some(it)
        and (it.before, it.after) == (fate.before, fate.after)
        and runs.find_where(run => run.has(it)) is some(at) {
      runs[at].push(fate)
    } else {
      runs.push([fate])
    }
  }

  runs
}

test "the entries are a plain model's" (revision: Revision) {
  found = revision.compared().flat_map(
    street => entries_of(street)
      .map(it => it.changes.map(change => "{change.house.label()} {street.key}"))
  )

  expect found
    == plain_runs(revision.fates()).map(run => run.map(it => "{it.door.label()} {it.road.name}"))
}

test "the gains and losses are a plain model's" (revision: Revision) {
  (before, now) = (Sheet.read(revision.texts(:before).1), Sheet.read(revision.texts(:now).1))
  found = balances(revision.compared(), before.districts(), now.districts())
  fates = revision.fates()
  expected = District.all.map(district => {
    alone: List<Text>? = [district.name]
    Balance {
      district: district.name,
      gained: fates.count(it => it.after == alone and it.before != alone),
      lost: fates.count(it => it.before == alone and it.after != alone),
    }
  })

  expect found
      .map(it => Balance { ..it, district: it.district.lower_ascii() })
      .sorted_by(it => it.district)
    == expected.filter(it => it.gained > 0 or it.lost > 0).sorted_by(it => it.district)
}

test "600 streets that change hands have an entry for each side" {
  addresses = largest_addresses()
  expect listed((addresses, all_given_to("North")), (addresses, all_given_to("South"))).size == 1200
}
