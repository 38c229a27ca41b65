import ./span { Span }

fn range(district: Str, street: Str, from: u8, to: u8) -> Rule {
  span = Span { side: :both, from: House { number: from }, to: House { number: to } }
  Rule { line: 1, district, street, street_name: street, numbers: Numbers { spans: [span] } }
}

test "an address is a gap, assigned or an overlap, by how many districts claim it" {
  rules = [
    range("North", "mill", 1, 9),
    range("North", "mill", 3, 5),
    range("South", "mill", 9, 12),
    range("East", "quay", 1, 20),
  ]

  verdicts =
    [4, 9, 10, 13].map(number => judge(rules, Address { street: "mill", house: House { number } }))

  expect verdicts == [:assigned("North"), :overlap(["North", "South"]), :assigned("South"), :gap]
}

expect key_of("  MILL   Road ") == key_of("Mill Road")
expect key_of("ÉCOLE") == key_of("école")
expect key_of("Mill\u{a0}Road") == key_of("Mill Road")

expect [Verdict.gap, :assigned("N"), :overlap(["N", "S"])].map(it => it.standing())
  == ["in no district", "in N", "claimed by N and S"]
