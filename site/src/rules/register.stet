// Reads the list of known addresses, which are the houses that really exist.
import unicode
import ./clauses {
  Fault, Mistake, StreetLine, read_street_line, whole_line_mistake, without_comment,
}
import ./grammar { house_of }
import ./house { House, in_order, last_suffix }
import ./reading { is_street_name, trimmed, trimming }
import ./span { Numbers, Span }
import ./verdict { Address, is_key_of, key_of }

// Every known house is drawn, so a slip such as "1 to 90000" has to be refused.
pub const max_houses_in_street = 2000
pub const max_houses = 30_000

pub type Street {
  pub readonly key: Text,
  pub readonly name: Text,
  pub readonly houses: List<House>,
}
  claim every i in 1..@houses.size { @houses[i - 1] < @houses[i] }
  claim is_key_of(@key, @name)

pub fn Street.new(name: Str, houses: [House]) -> Street {
  claim is_key_of(result.key, name) and result.name == name
  claim every house: House { result.houses.has(house) == houses.has(house) }
  claim result.houses.size <= houses.size

  Street { key: key_of(name), name, houses: in_order(houses) }
}

pub fn Street.address(self, house: House) -> Address { Address { street: @key, house } }

// The streets are in the order that they were first named.
pub data Register { streets: List<Street> = [], faults: List<Fault> = [] }

pub fn Register.knows(self, address: Address) -> Bool {
  @streets.any(street => street.key == address.street and street.houses.has(address.house))
}

pub fn Register.street(self, key: Str) -> read Street? {
  @streets.first_where(street => street.key == key)
}

// The known street whose name begins most like this key, if any has the same first four letters.
pub fn Register.likeliest_name(self, key: Str) -> Text? {
  best = try @streets.max_by(street => street.key.common_prefix(key).size)
  if best.key.common_prefix(key).size < 4 { return none }
  best.name
}

pub fn Register.read(text: Str) -> Register {
  // No address is made up or lost, and no line is passed over without a fault.
  claim every address: Address {
    result.knows(address) == is_listed(address, text.split('\n').list(), result.faults)
  }

  claim are_accounted_for(text.split('\n').list(), result.faults)

  // No street appears twice, so no address is drawn, counted or exported twice.
  claim are_distinct(result.streets)
  claim every street in result.streets { 1 <= street.houses.size <= max_houses_in_street }

  // A line of ranges can name any known street, so every gap can be settled.
  claim every street in result.streets { is_street_name(street.name) }

  read_with_lines(text).0
}

// A line that isn't blank or at fault. `is_number_first` is for one such as "12A Mill Road".
pub data KnownLine { line: Int, street_name: Text, numbers: Numbers, is_number_first: Bool }

// The lines are for the editor's remarks. They're no part of the register, or every street would be
// surveyed again whenever a line only moved.
pub fn read_with_lines(text: Str) -> (Register, List<KnownLine>) {
  (found, faults) = read_lines(text.split('\n').list())
  (Register { streets: found.built_streets(), faults }, found.lines)
}

// One of the lines lists the address, and isn't at fault.
spec fn is_listed(address: Address, lines: [Str], faults: [Fault]) -> Bool {
  any i in 0..lines.size {
    not is_at_fault(i + 1, faults) and lists(without_comment(lines[i]), address)
  }
}

spec fn are_accounted_for(lines: [Str], faults: [Fault]) -> Bool {
  every i in 0..lines.size {
    is_at_fault(i + 1, faults) or is_readable(without_comment(lines[i]))
  }
}

spec fn is_at_fault(line: Int, faults: [Fault]) -> Bool {
  any fault in faults { fault.line == line }
}

spec fn is_readable(line: Str) -> Bool {
  opaque
  unicode.trim(line).is_empty() or read_listing(line) returns _
}

spec fn lists(line: Str, address: Address) -> Bool {
  opaque
  not unicode.trim(line).is_empty()
    and read_listing(line) returns listing
    and is_key_of(address.street, listing.street_name)
    and stands_for(listing.numbers, address.house)
}

// A range stands for its plain numbers and its two ends, since few houses have a letter. But one
// that stays within a number, as 10A to 10D does, is a range of letters.
pub spec fn stands_for(numbers: Numbers, house: House) -> Bool {
  numbers.has(house) and any span in numbers.spans { is_meant_by(house, span) }
}

spec fn is_meant_by(house: House, span: Span) -> Bool {
  span.has(house)
    and (house.suffix == 0
      or house == span.from
      or house == span.to
      or span.from.number == span.to.number)
}

pub spec fn are_distinct(streets: [Street]) -> Bool {
  every later in 0..streets.size {
    every earlier in 0..later { streets[earlier].key != streets[later].key }
  }
}

fn read_lines(lines: [Str]) -> (Found, List<Fault>) {
  proved require every line in lines { not line.has('\n') }
  claim every address: Address { result.0.has(address) == is_listed(address, lines, result.1) }
  claim are_accounted_for(lines, result.1)

  var found = Found {}, faults = List<Fault>()
  for index, whole_line in lines {
    invariant every fault in faults { fault.line <= index }
    invariant every address: Address {
      found.has(address) == is_listed(address, lines[..index], faults)
    }

    found.add_line(index + 1, without_comment(whole_line)) catch mistake {
      faults.push(Fault { line: index + 1, mistake })
    }
  }

  (found, faults)
}

data FoundStreet { name: Text, houses: Set<House> = Set() }

type Found {
  streets: Map<Text, FoundStreet> = Map(),
  house_count: Int = 0,
  lines: List<KnownLine> = [],
}
  claim every key, street in @streets {
    is_key_of(key, street.name) and is_street_name(street.name)
  }
  claim every _, street in @streets { street.houses.size <= max_houses_in_street }

spec fn Found.has(self, address: Address) -> Bool {
  @streets.get(address.street) is some(street) and street.houses.has(address.house)
}

fn Found.built_streets(self) -> List<Street> {
  claim every address: Address {
    @has(address) == any street in result {
      street.key == address.street and street.houses.has(address.house)
    }
  }

  claim are_distinct(result)
  claim every street in result { is_street_name(street.name) }
  claim every street in result { 1 <= street.houses.size <= max_houses_in_street }

  streets = @streets.values().map(street => Street(street.name, street.houses.keys()))
  spec entries = @streets.entry_list()
  prove streets.size == entries.size
  prove every i, street in streets {
    street.key == entries[i].key and street.houses.size <= max_houses_in_street
  }

  prove every i, street in streets {
    every house: House {
      street.houses.has(house) == entries[i].value.houses.has(house)
    }
  }

  prove are_distinct(streets)
  streets.filter(street => not street.houses.is_empty())
}

fn Found.add_line(edit self, number: Int, line: Str) {
  proved require not line.has('\n') and not line.has('#')
  claim every address: Address {
    @has(address) == ((old self).has(address) or (succeeds and lists(line, address)))
  }

  claim if succeeds { is_readable(line) }

  if unicode.trim(line).is_empty() { return }
  StreetLine { street_name, numbers } = read_listing(line)
  key = key_of(street_name)
  prove every address: Address {
    lists(line, address) == (address.street == key and stands_for(numbers, address.house))
  }

  edit street = @streets.get_or_insert(key, FoundStreet { name: street_name })
  listed = houses_in(numbers) else fail overfull_street(line)
  added = listed.filter(house => not street.houses.has(house))
  if street.houses.size + added.size > max_houses_in_street { fail overfull_street(line) }

  if @house_count + added.size > max_houses {
    fail whole_line_mistake(line, "There can be up to {max_houses.with_commas()} known addresses.")
  }

  add_all(edit street.houses, added)
  @house_count += added.size
  @lines.push(KnownLine { line: number, street_name, numbers, is_number_first: not line.has(',') })
}

fn overfull_street(line: Str) -> Mistake {
  limit = max_houses_in_street.with_commas()
  whole_line_mistake(line, "A street can have up to {limit} known addresses.")
}

fn add_all(edit houses: Set<House>, added: [House]) {
  claim every house: House {
    houses.has(house) == ((old houses).has(house) or added.has(house))
  }

  claim houses.size <= old houses.size + added.size

  for house in added { _ = houses.add(house) }
}

fn read_listing(line: Str) -> StreetLine {
  claim if succeeds {
    read_one_address(line) == result or (read_street_line(line) returns ranges and ranges == result)
  }

  claim if succeeds and not line.has('\n') and not line.has('#') {
    is_street_name(result.street_name)
  }

  // A line that can be read has its number first just if it has no comma.
  claim if succeeds { (read_one_address(line) is none) == line.has(',') }

  listing = read_one_address(line) else read_street_line(line)
  if listing.street_name.has('[') or listing.street_name.has(']') {
    fail whole_line_mistake(
      line,
      "Square brackets are for districts, so use round ones in a street's name.",
    )
  }

  listing
}

const letters_and_digits = ascii_set_where(c => c is '0'..='9' | 'A'..='Z' | 'a'..='z')

// Reads "12A Mill Road", which is how an exported list has them.
fn read_one_address(line: Str) -> StreetLine? {
  claim if result is some(listing) {
    words = unicode.trim(line)
    any at in 0..words.size {
      trimmed(words.bytes[at..]).size < words.size - at
        and house_of(words.bytes[..at]) is some(house)
        and listing.numbers == Numbers { spans: [Span.single(house)] }
        and listing.street_name == trimmed(words.bytes[at..])
    }
  }

  claim if result is some(listing) and not line.has('\n') and not line.has('#') {
    name = listing.street_name
    is_street_name(name) or name.has('[') or name.has(']')
  }

  if line.has(',') { return none }
  whole = unicode.trim(line)
  size = whole.skip(0, letters_and_digits)
  spans = [Span.single(try House.read(whole[..size]))]
  rest = whole[size..]
  street_name = unicode.trim(rest)
  has_space = street_name.size < rest.size
  if not has_space or street_name.is_empty() { return none }
  proof trimming(line)
  proof trimming(rest)
  prove every c in rest.bytes { whole.bytes.has(c) }
  StreetLine { street_name, numbers: Numbers { spans } }
}

// A range on one side lists every other number, so it can be twice as long as a street has houses.
// A longer one is refused without being listed, whatever its exceptions would leave.
pub fn is_too_long(span: Span) -> Bool {
  span.to.number - span.from.number > 2 * max_houses_in_street
}

// Returns none if a range is too long for any street.
pub fn houses_in(numbers: Numbers) -> List<House>? {
  claim if result is some(houses) {
    every house: House { houses.has(house) == stands_for(numbers, house) }
  }

  claim if result is none { numbers.spans.any(span => is_too_long(span)) }

  var houses = List<House>()
  for at, span in numbers.spans {
    invariant every house: House {
      houses.has(house) == any done in numbers.spans[..at] { is_meant_by(house, done) }
    }

    if is_too_long(span) { return none }
    houses.extend(ends_and_letters(span).filter(house => span.has(house)))
    spec before = houses
    for number in span.from.number..span.to.number + 1 {
      invariant every house: House {
        houses.has(house)
          == (before.has(house)
            or (span.has(house) and house.suffix == 0 and house.number < number))
      }

      if span.has(House { number }) { houses.push(House { number }) }
    }
  }

  in_order(houses.filter(house => not numbers.excepts(house)))
}

fn ends_and_letters(span: Span) -> List<House> {
  if span.is_single() { return [span.from] }
  if span.from.number != span.to.number { return [span.from, span.to] }
  List.filled_by(last_suffix + 1, suffix => House { number: span.from.number, suffix })
}
