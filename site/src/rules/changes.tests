import ./revisions { Revision, surveys_of }

// Each version is its known addresses and its ranges.
fn described(before: (Str, Str), now: (Str, Str)) -> List<Text> {
  compare(surveys_of(before.0, before.1), surveys_of(now.0, now.1)).flat_map(
    street => street.changes.map(it => "{it.house.label()} {street.name} {it.kind().label}")
  )
}

test "each change has one kind" {
  before = "[N]\nQuay, 1, 2, 3, 5, 7, 8, 9, 10\n[S]\nQuay, 5, 8, 9"
  now = "[N]\nQuay, 4, 5, 6, 7, 9, 10\n[S]\nQuay, 2, 6, 7\n[E]\nQuay, 9"
  expect described(("Quay, 1 to 10", before), ("Quay, 2 to 11", now)) == [
    "1 Quay Removed", "2 Quay Moved", "3 Quay Unsettled", "4 Quay Settled", "5 Quay Settled",
    "6 Quay Unsettled", "7 Quay Unsettled", "8 Quay Unsettled", "9 Quay Unsettled", "11 Quay New",
  ]
}

test "spelling, the order of the claimants and unbuilt numbers are no change" {
  before = "[Old Town]\nMill Road, 1 to 2\n[Öst]\nMill Road, 2"
  now = "[öST]\nmill road, even\n[OLD \u{a0}TOWN]\nmill road, all"
  expect described(("Mill Road, 1, 2", before), ("MILL  ROAD, 2, 1", now)).is_empty()
}

test "streets are in their present order and spelling, and those that are gone come last" {
  expect described(("D, 1\nA, 1\nC, 1\nB, 1\nF, 1", ""), ("b, 1, 2\nE, 1\nF, 1\nA, 1, 0", ""))
    == ["2 b New", "1 E New", "0 A New", "1 D Removed", "1 C Removed"]
}

fn claimants(verdict: Verdict?) -> List<Text>? {
  verdict.map(it => it.districts().map(name => name.lower_ascii()).sorted())
}

test "the changes are a plain model's" (revision: Revision) {
  found = revision.compared().flat_map(
    street => street.changes.map(
      it => (
        street.key,
        it.house.label(),
        it.kind().label,
        claimants(it.before),
        claimants(it.after),
      )
    )
  )

  expect found == revision.differences()
    .map(it => ("{it.road.name}", it.door.label(), it.kind(), it.before, it.after))
}
