import ./sheet { Sheet }
import ./worlds { World }

fn merged(ranges: Str, addresses: Str = "", reach: Reach = :touching) -> List<Text> {
  merge(Sheet.read(ranges).rules, Register.read(addresses), reach).map(rule => rule.numbers.label())
}

test "a chain of ranges becomes one, in whatever order it's written" {
  expect merged("[N]\nMill, odd 1 to 9\nMill, odd 21 to 29, 31\nMill, odd 11 to 19")
    == ["odd 1 to 31", "", ""]
  expect merged("[N]\nMill, odd 1 to 9, even 2 to 8\nMill, odd 11 to 19, even 10 to 20")
    == ["1 to 20", ""]
}

test "ranges of different streets or districts stay apart" {
  expect merged("[N]\nMill, 1 to 9\nQuay, 10 to 19\n[S]\nMill, 10 to 19")
    == ["1 to 9", "10 to 19", "10 to 19"]
}

test "a known house between two ranges keeps them apart" {
  ranges = "[N]\nMill, odd 1 to 9\nMill, odd 11 to 19"
  expect merged(ranges, addresses: "Quay, 9A") == ["odd 1 to 19", ""]
  expect merged(ranges, addresses: "Mill, 9A") == ["odd 1 to 9", "odd 11 to 19"]
  expect left_apart(Sheet.read(ranges).rules, Register.read("Mill, 9A"))
      .map(pair => (pair.first.line, pair.second.line, pair.obstacle))
    == [(2, 3, :takes_known(House { number: 9, suffix: 1 }))]
}

test "two districts can't both take in the same empty numbers" {
  ranges = "[N]\nMill, 1, 21\n[S]\nMill, 7, 13"
  expect merged(ranges, reach: :distant) == ["1, 21", "odd 7 to 13"]
}

test "no line is left with two ranges that could safely be one" (world: World, reach: Reach) {
  register = Register.read(world.addresses())
  rules = merge(Sheet.read(world.ranges()).rules, register, reach)
  for at, rule in rules {
    for proposal in proposals(rule.numbers, none, reach) {
      expect obstacle_to(proposal, rules, at, at, register) is not none
    }
  }
}
