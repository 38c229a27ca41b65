import test_tabs { css, open_tab }

with test_tabs

fn lines_of(examples: [(Text, Text)]) -> List<Text> { examples.map(((line, _)) => line) }

test "every example in Help can be read, but for those that it calls refused" {
  set_time_limit(120s)
  (ranges, addresses) = (lines_of(range_examples), lines_of(address_examples))
  refused = lines_of(refused_examples)
  tab = open_tab("/")
  tab.click("Help")
  expect tab.texts(css(".examples code")) == ranges + addresses + refused
  tab.click("Close")
  tab.type("Lines", ranges.join("\n"))
  tab.click("Known addresses")
  tab.type("Lines", addresses.join("\n"))
  expect tab.texts(css(".headline")) == ["Assigned: 48 of 49 addresses."]
  expect tab.count(css(".unreadable")) == 0
  tab.click("Postal")
  tab.type("Lines", "[Riverside]\n{refused.join("\n")}")
  expect tab.texts(css(".margin .faulty")) == ["2", "3", "4"]
  expect (ranges.size, addresses.size, refused.size) == (6, 2, 3)
}

test "Help says what each kind of change means" {
  tab = open_tab("/")
  tab.click("Help")
  expect tab.texts(css(".examples .badge")) == ["New", "Removed", "Moved", "Settled", "Unsettled"]
  expect tab.texts(css(".examples dt:has(.badge) + dd")) == [
    "It's known only now.",
    "It's known only in the agreed version.",
    "It went from one district to another. A renamed district is another district.",
    "It went from a gap or an overlap to one district.",
    "Its districts changed, and it's now a gap or an overlap.",
  ]
}
