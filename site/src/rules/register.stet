// Reads the list of known addresses, which are the houses that really exist.
import unicode
import ./clauses { Fault, StreetLine, read_street_line, whole_line_mistake, without_comment }
import ./house { House, in_order }
import ./span { Numbers, Span }
import ./verdict { Address, key_of }

// Every known house is drawn, so a slip such as "1 to 90000" has to be refused.
pub const max_houses_in_street = 2000
pub const max_houses = 30_000

pub type Street {
  pub readonly key: Text,
  pub readonly name: Text,
  pub readonly houses: List<House>,
}
  claim every i in 1..@houses.size { @houses[i - 1] < @houses[i] }

pub fn Street.new(name: Str, houses: [House]) -> Street {
  Street { key: key_of(name), name, houses: in_order(houses) }
}

pub fn Street.address(self, house: House) -> Address { Address { street: @key, house } }

// The streets are in the order that they were first named.
pub data Register { streets: List<Street> = [], faults: List<Fault> = [] }

pub fn Register.knows(self, address: Address) -> Bool {
  @streets.any(street => street.key == address.street and street.houses.has(address.house))
}

pub fn Register.street(self, key: Str) -> read Street? {
  @streets.first_where(street => street.key == key)
}

// The known street whose name begins most like this key, if any has the same first four letters.
pub fn Register.likeliest_name(self, key: Str) -> Text? {
  best = try @streets.max_by(street => street.key.common_prefix(key).size)
  if best.key.common_prefix(key).size < 4 { return none }
  best.name
}

pub fn Register.read(text: Str) -> Register {
  var found = Found {}, faults = List<Fault>()
  for index, whole_line in text.split('\n').list() {
    line = without_comment(whole_line)
    if unicode.trim(line).is_empty() { continue }
    found.add_line(line) catch mistake { faults.push(Fault { line: index + 1, mistake }) }
  }

  streets = found.streets.map((_, street) => Street(street.name, street.houses.keys()))
  Register { streets: streets.filter(street => not street.houses.is_empty()), faults }
}

data FoundStreet { name: Text, houses: Set<House> = Set() }
data Found { streets: Map<Text, FoundStreet> = Map(), house_count: Int = 0 }

fn Found.add_line(edit self, line: Str) {
  street_line = read_one_address(line) else read_street_line(line)
  StreetLine { street_name, numbers } = street_line
  edit street = @streets.get_or_insert(key_of(street_name), FoundStreet { name: street_name })
  too_long = "A street can have up to {max_houses_in_street.with_commas()} known addresses."
  listed = houses_in(numbers) else fail whole_line_mistake(line, too_long)
  added = listed.filter(house => not street.houses.has(house))
  if street.houses.size + added.size > max_houses_in_street {
    fail whole_line_mistake(line, too_long)
  }

  if @house_count + added.size > max_houses {
    fail whole_line_mistake(line, "There can be up to {max_houses.with_commas()} known addresses.")
  }

  for house in added { _ = street.houses.add(house) }
  @house_count += added.size
}

// Reads "12A Mill Road", which is how an exported list has them.
fn read_one_address(line: Str) -> StreetLine? {
  if line.has(',') { return none }
  (number, street) = unicode.trim(line).cut_in(ascii_set(" \t"))
  spans = [Span.single(try House.read(number))]
  StreetLine { street_name: unicode.trim(try street), numbers: Numbers { spans } }
}

// A range stands for its plain numbers and its two ends, since few houses have a letter.
// Returns none if a range is too long for any street.
fn houses_in(numbers: Numbers) -> List<House>? {
  var houses = List<House>()
  for span in numbers.spans {
    if span.to.number - span.from.number > 2 * max_houses_in_street { return none }
    houses.extend([span.from, span.to].filter(house => span.has(house)))
    for number in span.from.number..=span.to.number {
      if span.has(House { number }) { houses.push(House { number }) }
    }
  }

  in_order(houses.filter(house => not numbers.excepts(house)))
}
