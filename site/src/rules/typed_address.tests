fn town() -> Register { Register.read("Mill Road, 1, 4, 47, 47A\nRoute 66, 4, 5") }

test "the number may come first or last" {
  text = each("47a mill road", "Mill Road 47A", " MILL  ROAD, 47a ", "47A, Mill Road")
  expect read_address(text, town())?.label() == "47A Mill Road"
}

test "any kind of space will do, in the known addresses as in the typed one" {
  (listed, typed) = (each(" ", "\u{a0}", "\u{202f}"), each(" ", "\u{a0}", "\u{202f}", "\u{3000}"))
  register = Register.read("Mill{listed}Road, 4")
  expect read_address("4{typed}Mill{typed}Road", register) is some(found)
    and register.knows(found.address())
}

type Word = five | seven | avenue
data Listed { first: Word, second: Word?, is_five: Bool }

table spelled(word: Word) -> Str {
  :five   => "5"
  :seven  => "7"
  :avenue => "Avenue"
}

fn Listed.street(self) -> Text { "{spelled(@first)} {@second.map(spelled) else ""}" }

fn Listed.number(self) -> Int {
  if @is_five { 5 } else { 7 }
}

test "no known address is read as unknown, whatever numbers the names have" (list: List<Listed>) {
  register = Register.read(list.map(it => "{it.street()}, {it.number()}").join("\n"))
  for it in list {
    for text in ["{it.number()} {it.street()}", "{it.street()} {it.number()}"] {
      expect read_address(text, register) is some(typed) and register.knows(typed.address())
    }
  }
}

expect read_address(each("5 route 66", "route 66, 5"), town())?.label() == "5 Route 66"

expect read_address("5 Avenue, 7", Register.read("5 Avenue, 7\nAvenue 7, 1"))?.label()
  == "7 5 Avenue"

expect read_address("3 Nowhere", town())?.label() == "3 Nowhere"
expect read_address(each("", ",", "47", "Mill Road"), town()) is none

expect suggestions("4", town()) == ["4 Mill Road", "47 Mill Road", "47A Mill Road", "4 Route 66"]
expect suggestions("47 mi", town()) == ["47 Mill Road", "47A Mill Road"]
expect suggestions("rout", town()) == ["4 Route 66", "5 Route 66"]
expect suggestions("47 Mill Road", town()).is_empty()
expect suggestions("lane", Register.read("Lane, 1 to 50")).size == 8

test "a removed address is read in its street's spelling, and gets no suggestions to cover it" {
  (now, formerly) =
    (Register.read("Avenue 7, 50"), Register.read("AVENUE 7, 5\n5 Avenue, 7\n3 Lane, 1"))
  expect read_address("3 lane 1", now, formerly: formerly)?.label() == "1 3 Lane"
  expect read_address("5 avenue 7", now, formerly: formerly)?.label() == "5 Avenue 7"
  expect suggestions("5 avenue 7", now) == ["50 Avenue 7"]
  expect suggestions("5 avenue 7", now, formerly: formerly).is_empty()
}

expect read_address(
  "5 Avenue 7",
  Register.read("5 Avenue, 7"),
  formerly: Register.read("Avenue 7, 5"),
)?.label() == "7 5 Avenue"

test "a split number is joined only to give a known address" {
  register = Register.read("Quay, 10A, 120, 1200, 1200B, 12000\nRoute 9A, 5")
  (text, read) = each(
    ("1,200 b quay", "1200B Quay"),
    ("5 route 9 a", "5 Route 9A"),
    ("11 A Quay", "11 A Quay"),
    ("1, 200 Quay", "1 200 Quay"),
    ("1 ,200 Quay", "1 200 Quay"),
    ("1 200 Quay", "1 200 Quay"),
    ("1,20 Quay", "1 20 Quay"),
    ("1,2000 Quay", "1 2000 Quay"),
  )

  expect read_address(text, register)?.label() == read
}

expect read_address("12 A Quay", Register.read("Quay, 12A"), formerly: Register.read("12 A Quay"))
    ?.label()
  == "12A Quay"

// Some of these end as a number might begin, or begin as one might end.
table Name | text: Str {
  plain    | "Mill Road"
  lettered | "A Street"
  bare     | "Street"
  route    | "Route 9"
  spur     | "Route 9 B"
  hundred  | "100 Mile Road"
}

table Size | whole: Str | grouped: Str {
  small    | "12"       | "12"
  hundreds | "100"      | "100"
  large    | "1200"     | "1,200"
  huge     | "12100"    | "12,100"
}

data Home { name: Name, size: Size, has_letter: Bool }

fn Home.label(self) -> Text { "{@size.whole}{if @has_letter { "A" } else { "" }}" }

// Without its spaces and commas, and with the number on either side.
fn squeezed(found: Typed) -> List<Text> {
  [found.label(), "{found.street_name} {found.house.label()}"].map(it => it.replace(" ", ""))
}

test "a known address is found however its number is spaced, and one that's typed exactly wins" (
  home: Home,
  others: List<Home>,
) {
  register = Register.read((others + [home]).map(it => "{it.name.text}, {it.label()}").join("\n"))
  exact = "{home.label()} {home.name.text}"
  expect read_address(exact, register)?.label() == exact
  letter = if home.has_letter { each("A", " A") } else { "" }
  number = "{each(home.size.whole, home.size.grouped)}{letter}"
  name = home.name.text
  text = each("{number} {name}", "{number}, {name}", "{name} {number}", "{name},{number}")
  found = read_address(text.lower_ascii(), register) else panic("it has a number and a street")
  expect register.knows(found.address())
  expect squeezed(found).has(text.replace(" ", "").replace(",", ""))
}
