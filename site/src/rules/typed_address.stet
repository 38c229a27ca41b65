// Makes sense of an address that someone types to look it up.
import unicode
import ./house { House }
import ./register { Register }
import ./verdict { Address, key_of }

pub data Typed { house: House, street_name: Text }

pub fn Typed.address(self) -> Address { Address { street: key_of(@street_name), house: @house } }

pub fn Typed.label(self) -> Text { "{@house.label()} {@street_name}" }

// The number may come first or last. If both could be it, as in "Route 66 5" or "5 Route 66", a
// known address wins. Next comes one that's known once a split number such as "10 A" or "1,200" is
// joined, then one that was `formerly` known, and then a known street. Each gets that street's own
// spelling.
pub fn read_address(text: Str, register: Register, formerly: Register = Register {}) -> Typed? {
  readings = readings_of(text).filter(reading => not reading.street_name.is_empty())
  on_known_streets = readings.filter_map(reading => {
    key = key_of(reading.street_name)
    street = try (register.street(key) else formerly.street(key))
    Typed { house: reading.house, street_name: street.name }
  })

  on_known_streets.first_where(reading => register.knows(reading.address()))
    else first_known(joined_readings_of(text), register)
    else on_known_streets.first_where(reading => formerly.knows(reading.address()))
    else on_known_streets.first()
    else readings.first()
}

fn readings_of(text: Str) -> List<Typed> {
  spaced = unicode.trim(text).replace(",", " ")
  words = unicode.words(spaced)
  if words.is_empty() { return [] }
  last = words.size - 1
  [(words[0], words[1..]), (words[last], words[..last])].filter_map(((number, street)) => Typed {
    house: try House.read(number),
    street_name: street.join(" "),
  })
}

fn first_known(readings: [Typed], register: Register) -> Typed? {
  found = try readings.first_where(reading => register.knows(reading.address()))
  street = try register.street(found.address().street)
  Typed { house: found.house, street_name: street.name }
}

// `may_join` is for a lone letter after a number, or exactly three digits after a digit and a
// comma.
data Token { text: Text, may_join: Bool }

const digits = ascii_set_where(c => c is '0'..='9')

fn ends_in_digit(text: Str) -> Bool { text.bytes.last() is some(last) and digits.has(last) }

fn words_of(text: Str) -> List<Token> {
  var words = List<Token>(), comma_follows_digit = false
  for part in text.split(',') {
    for i, word in unicode.words(part) {
      is_thousands = i == 0 and comma_follows_digit and part.skip(0, digits) == 3
      is_letter = word.size == 1 and word[0] is 'A'..='Z' | 'a'..='z'
      is_suffix = is_letter and ends_in_digit(words.last()?.text else "")
      words.push(Token { text: word, may_join: is_thousands or is_suffix })
    }

    comma_follows_digit = ends_in_digit(part)
  }

  words
}

fn joined(words: [Token]) -> Text {
  words.map(word => if word.may_join { word.text } else { " {word.text}" }).join("").trim()
}

// A number can be in three pieces, as "1,200 A" is.
fn joined_readings_of(text: Str) -> List<Typed> {
  words = words_of(text)
  var readings = List<Typed>()
  for size in 1..min(4, words.size) {
    rest = words.size - size
    for (number, street) in [(words[..size], words[size..]), (words[rest..], words[..rest])] {
      house = House.read(joined(number)) else continue
      readings.push(Typed { house, street_name: street.map(word => word.text).join(" ") })
      readings.push(Typed { house, street_name: joined(street) })
    }
  }

  readings
}

const most_suggestions = 8

// Known addresses that begin as the text does. There are none once it names one in full, or one
// that was `formerly` known.
pub fn suggestions(text: Str, register: Register, formerly: Register = Register {}) -> List<Text> {
  if text.is_blank() { return [] }
  if read_address(text, register, formerly: formerly)?.address() is some(address)
      and (register.knows(address) or formerly.knows(address)) {
    return []
  }

  (number, street_part) = match readings_of(text).first() {
    some(reading) => (reading.house.label(), key_of(reading.street_name))
    none => ("", key_of(text))
  }

  var found = List<Text>()
  for street in register.streets {
    if not street.key.contains(street_part) { continue }
    for house in street.houses {
      if not house.label().starts_with(number) { continue }
      found.push("{house.label()} {street.name}")
      if found.size == most_suggestions { return found }
    }
  }

  found
}
