// House numbers, such as 9 and 10A, and their order.
import ./grammar { house_of, words_in }
import ./spelling { is_label, is_one_word }

pub const max_number = 99_999
pub const last_suffix = 26

pub type Number = Int where 0 <= it <= max_number

// 0 stands for no letter, and 1 to 26 for A to Z.
pub type Suffix = Int where 0 <= it <= last_suffix

pub data House { number: Number, suffix: Suffix = 0 }

pub House is Ordered

pub const first_house = House { number: 0 }
pub const last_house = House { number: max_number, suffix: last_suffix }

pub proof fn sorts_by_number_then_suffix(a: House, b: House) {
  claim (a < b) == (a.number < b.number or (a.number == b.number and a.suffix < b.suffix))
}

pub fn House.is_odd(self) -> Bool { @number % 2 == 1 }

// Reads digits with at most one letter after them, in either case.
pub fn House.read(text: Str) -> House? {
  claim result == house_of(text)

  last = try text.upper_ascii().bytes.last()
  if last is not 'A'..='Z' { return House { number: try read_number(text) } }
  House { number: try read_number(text[..text.size - 1]), suffix: Int(last - 'A') + 1 }
}

fn read_number(digits: Str) -> Number? { Number.of(try digits.parse_digits(10)) }

pub fn House.label(self) -> Text {
  claim house_of(result) == self
  claim is_label(result) and words_in(result).size == 1 and house_of(words_in(result)[0]) == self

  label = if @suffix == 0 { "{@number}" } else { "{@number}{Char(u8(@suffix - 1) + 'A')}" }
  proof is_one_word(label)
  spec digits = signed_decimal(@number)
  prove digits.parse_digits(10) == @number
  label
}

// Puts houses in street order, and keeps one of each.
pub fn in_order(houses: [House]) -> List<House> {
  claim every i in 1..result.size { result[i - 1] < result[i] }
  claim every house: House { result.has(house) == houses.has(house) }
  claim result.size <= houses.size

  var ordered = houses.sorted()
  ordered.dedup()
  ordered
}
