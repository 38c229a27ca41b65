import ./clauses { read_street_line }

fn numbers(clauses: Str) -> Numbers { read_street_line("Mill, {clauses}").numbers }

fn proposed(a: Str, b: Str, reach: Reach = :touching) -> List<Text> {
  proposals(numbers(a), numbers(b), reach).map(joined => joined.label())
}

test "ranges that touch or overlap are proposed as one" {
  expect proposed("odd 11 to 19", "odd 1 to 9") == ["odd 1 to 19"]
  expect proposed("odd 1 to 19", "even 2 to 20") == ["1 to 20"]
  expect proposed("1 to 20", "odd 3 to 5") == ["1 to 20"]
  expect proposed("odd 1 to 47", "47A") == ["odd 1 to 47A"]
  expect proposed("5", "5A") == ["5 to 5A"]
  expect proposed("odd 1 to 9", "10").is_empty()
}

test "ranges with a number between them are only joined on request" {
  expect proposed("odd 1 to 9", "odd 13 to 19").is_empty()
  expect proposed("odd 1 to 9", "odd 13 to 19", reach: :distant) == ["odd 1 to 19"]
  expect proposed("odd 1 to 9", "even 40 to 50", reach: :distant).is_empty()
}

test "an exception stays unless the other line makes up for it" {
  expect proposed("odd 1 to 9, except 3", "odd 11 to 15") == ["odd 1 to 15, except 3"]
  expect proposed("odd 1 to 9, except 3, 7", "3") == ["odd 1 to 9, except 7"]
}

test "a join is refused if it takes in a known house or a rival's number, or loses one" {
  (joined, a, b) = (numbers("odd 1 to 19"), numbers("odd 1 to 9"), numbers("odd 11 to 19"))
  nine_a = House { number: 9, suffix: 1 }
  expect obstacle(joined, a, b, [House { number: 9 }], [numbers("even, 9")]) is none
  expect obstacle(joined, a, b, [nine_a], []) == some(:takes_known(nine_a))
  expect obstacle(joined, a, b, [], [numbers("9A")]) == some(:takes_from_rival(nine_a))
  expect obstacle(numbers("odd 1 to 19, except 3"), a, b, [], [])
    == some(:loses(House { number: 3 }))
}
