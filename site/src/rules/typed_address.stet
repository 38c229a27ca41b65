// Makes sense of an address that someone types to look it up.
import unicode
import ./clauses { digits }
import ./house { House }
import ./register { Register }
import ./verdict { Address, key_of }

pub data Typed { house: House, street_name: Text }

pub fn Typed.address(self) -> Address { Address { street: key_of(@street_name), house: @house } }

pub fn Typed.label(self) -> Text { "{@house.label()} {@street_name}" }

// The number may come first or last. If both could be it, as in "Route 66 5" or "5 Route 66", a
// known address wins. Next comes one that's known once a split number such as "10 A" or "1,200" is
// joined, then one that was `formerly` known, and then a known street. Each gets that street's own
// spelling.
pub fn read_address(text: Str, register: Register, formerly: Register = Register {}) -> Typed? {
  tokens = tokens_of(text)
  exact = exact_readings(tokens).filter(it => not it.street_name.is_empty())
  best = exact.first_where(it => register.knows(it.address()))
    else joined_readings(tokens).first_where(it => register.knows(it.address()))
    else exact.first_where(it => formerly.knows(it.address()))
    else exact.first_where(it => own_spelling(it.street_name, register, formerly) is not none)
    else exact.first()
    else return none

  street_name = own_spelling(best.street_name, register, formerly) else return best
  Typed { house: best.house, street_name }
}

fn own_spelling(street_name: Str, register: Register, formerly: Register) -> Text? {
  key = key_of(street_name)
  (register.street(key) else formerly.street(key))?.name
}

// What stands between spaces and commas. `may_join` is for one that could be the rest of a number:
// a lone letter after a digit, or exactly three digits after a digit and a comma.
data Token { text: Text, may_join: Bool }

fn tokens_of(text: Str) -> List<Token> {
  var tokens = List<Token>(), comma_follows_digit = false
  for part in text.split(',') {
    for i, token in unicode.words(part) {
      is_thousands = i == 0 and comma_follows_digit and part.skip(0, digits) == 3
      is_letter = token.size == 1 and token[0] is 'A'..='Z' | 'a'..='z'
      is_suffix = is_letter and ends_in_digit(tokens.last()?.text else "")
      tokens.push(Token { text: token, may_join: is_thousands or is_suffix })
    }

    comma_follows_digit = ends_in_digit(part)
  }

  tokens
}

fn ends_in_digit(text: Str) -> Bool { text.bytes.last() is some(last) and digits.has(last) }

fn spaced(tokens: [Token]) -> Text { tokens.map(token => token.text).join(" ") }

fn joined(tokens: [Token]) -> Text {
  tokens.map(token => if token.may_join { token.text } else { " {token.text}" }).join("").trim()
}

// The house and the street's tokens, if the number is the first `size` tokens, and then if it's the
// last.
fn splits(tokens: [Token], size: Size) -> List<(House, List<Token>)> {
  if size > tokens.size { return [] }
  rest = tokens.size - size
  [(tokens[..size], tokens[size..]), (tokens[rest..], tokens[..rest])].filter_map(
    ((number, street)) => (try House.read(joined(number)), street)
  )
}

// The street is empty if only a number has been typed.
fn exact_readings(tokens: [Token]) -> List<Typed> {
  splits(tokens, 1).map(((house, street)) => Typed { house, street_name: spaced(street) })
}

// A number can be in three pieces, as "1,200 A" is. A street's name can have a number too, and only
// the known addresses can tell whether "Route 9 A" is that or "Route 9A". So both are tried.
fn joined_readings(tokens: [Token]) -> List<Typed> {
  var readings = List<Typed>()
  for size in 1..min(4, tokens.size) {
    for (house, street) in splits(tokens, size) {
      readings.push(Typed { house, street_name: spaced(street) })
      readings.push(Typed { house, street_name: joined(street) })
    }
  }

  readings
}

const most_suggestions = 8

// Known addresses that begin as the text does. There are none once it names one in full, or one
// that was `formerly` known.
pub fn suggestions(text: Str, register: Register, formerly: Register = Register {}) -> List<Text> {
  if text.is_blank() { return [] }
  if read_address(text, register, formerly: formerly)?.address() is some(address)
      and (register.knows(address) or formerly.knows(address)) {
    return []
  }

  (number, street_part) = match exact_readings(tokens_of(text)).first() {
    some(reading) => (reading.house.label(), key_of(reading.street_name))
    none => ("", key_of(text))
  }

  var found = List<Text>()
  for street in register.streets {
    if not street.key.contains(street_part) { continue }
    for house in street.houses {
      if not house.label().starts_with(number) { continue }
      found.push("{house.label()} {street.name}")
      if found.size == most_suggestions { return found }
    }
  }

  found
}
