test "odd 1 to 47A, except 13" {
  numbers = Numbers {
    spans: [Span { side: :odd, from: House { number: 1 }, to: House { number: 47, suffix: 1 } }],
    exceptions: [Span.single(House { number: 13 })],
  }

  tried = ["0", "1", "2", "11", "13", "13A", "14A", "47", "47A", "47B", "49"].filter_map(House.read)
  expect tried.filter(house => numbers.has(house)).map(house => house.label())
    == ["1", "11", "13A", "47", "47A"]
  expect numbers.label() == "odd 1 to 47A, except 13"
}
