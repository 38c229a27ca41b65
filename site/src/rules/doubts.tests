import ./register { read_with_lines }
import ./sheet { Sheet }
import ./worlds { Listing, Origin, Road, World }

fn doubts(ranges: Str) -> List<Text> {
  doubts_about(Sheet.read(ranges).rules, Register.read("Mill Road, 1 to 20\nMill Race, 1"))
    .map(doubt => "{doubt.line}: {doubt.message}")
}

test "a street with no known addresses is questioned" {
  expect doubts("[N]\nMill Raod, 1\nMoor, 1") == [
    "2: No addresses are known on Mill Raod. Did you mean Mill Race?",
    "3: No addresses are known on Moor.",
  ]
}

test "an exception that takes nothing out is questioned" {
  expect doubts("[N]\nMill Road, odd 1 to 9, except 5, even 2 to 8")
    == ["2: The exception even 2 to 8 takes nothing out of this line's ranges."]
  expect doubts("[N]\nMill Road, odd 1 to 9, except 4 to 6").is_empty()
}

test "an overlap is questioned only if no strip shows it" {
  expect doubts("[N]\nMill Road, odd\n[S]\nMill Road, 30 to 40")
    == ["4: N also claims 31, on line 2. No house is known there."]
  expect doubts("[N]\nMill Road, odd\n[S]\nMill Road, 19 to 40").is_empty()
  expect doubts("[N]\nMill Road, odd\nMill Road, 31\n[S]\nMill Road, even").is_empty()
}

fn address_doubts(addresses: Str) -> List<Text> {
  doubts_about_addresses(read_with_lines(addresses).1).map(doubt => "{doubt.line}: {doubt.message}")
}

expect address_doubts(each("Quay, 1 to 9, 5A, except 5A", "Quay, 1 to 9, except 8 to 20"))
  .is_empty()

expect address_doubts("Quay, 11  # except 4\n\nQuay, 1 to 9, EXCEPT 3, odd 11 to 15, 5A")
  == ["3: The exception odd 11 to 15 takes out no address of this line. Houses go before “except”."]

// It has too many addresses, and the editor has room for one remark on a line.
expect address_doubts("Quay, 1 to 3000, except 4000").is_empty()

fn known_from(listing: Listing, origin: Origin) -> Int {
  Road.all.sum(road => World { origin, lines: [], listings: [listing] }.known_on(road).size)
}

test "a known line is questioned for its first exception that takes out no address" (
  listing: Listing,
  origin: Origin,
) {
  found = address_doubts(World { origin, lines: [], listings: [listing] }.addresses())
  :houses(road, range, extra, holes, hand) = listing else {
    expect found.is_empty()
    return
  }

  in_full = known_from(:houses(road, range, extra, [], hand), origin)
  idle = holes
    .map(hole => Listing.houses(road, range, extra, [hole], hand))
    .first_where(alone => known_from(alone, origin) == in_full)
  expect found.size == if idle is none { 0 } else { 1 }
  if idle is some(alone) {
    expect found == address_doubts(World { origin, lines: [], listings: [alone] }.addresses())
  }
}

test "one address, number first, is questioned just if its street could be more of the number" {
  doubtful = ["A", "z", "É", "to", "TO", "and", "-", "&", "1/2", "11/16", "½"]
  sound = ["Old", "5th", "5", "Tower", "Andover", "AB", "A1", "St.", "N/A", "1/", "&c", "Ås"]
  word = each(doubtful[..] + sound)
  name = "{word}{each("", " Mill Road", "\u{a0}14 Mill Road")}"
  found = address_doubts("{each("12", " 7B ")} {name}  # A note, 4")
  expect found.size == if doubtful.has(word) { 1 } else { 0 }
  expect found.all(it => it.contains("“{name}”")) and address_doubts("{name}, 12").is_empty()
}

test "an excepted letter is idle among the known addresses, but not in the ranges" {
  line = "Mill Road, 1 to 48, except 12A"
  expect doubts("[N]\n{line}").is_empty() and address_doubts(line).size == 1
}
