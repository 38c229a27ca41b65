import test_tabs { css, open_tab, role }
import ../helpers { all_texts, give_to, houses, open_town }

with test_tabs

test "every problem in the example can be settled from its menu" {
  tab = open_tab("/")
  give_to(tab, "Give even 22 to 24 Mill Road to", "Old Town")
  give_to(tab, "Give even 42 to 44 Mill Road to", "Orchard Hill")
  give_to(tab, "Give 47B Mill Road to", "Riverside")
  give_to(tab, "Give 10A Market Street to", "Old Town")
  expect tab.texts(css(".headline")) == ["Every known address has exactly one district."]
  lines = tab.value("Lines").lines().map(line => "{line}")
  expect [lines[3], lines[5], lines[12], lines[16]] == [
    "Mill Road, odd 1 to 47B, except 13",
    "Mill Road, even 14 to 20",
    "Market Street, 1 to 10A",
    "Mill Road, even 42 to 48",
  ]
}

test "a house that's looked up can be moved, and Undo brings it back" {
  tab = open_town("Quay, 1 to 3", "[N]\nQuay, all\n[S]")
  tab.click("2 Quay: N")
  tab.click("Give 2 Quay to")
  expect tab.texts(role(:menuitem)) == ["S"]
  tab.click(role(:menuitem, "S"))
  expect houses(tab) == ["1 Quay: N", "2 Quay: S", "3 Quay: N"]
  tab.click("Undo")
  expect tab.value("Lines") == "[N]\nQuay, all\n[S]"
}

test "settling a gap leaves another district's unbuilt numbers to it alone" {
  tab = open_town("Mill, 1, 3, 15", "[N]\n[S]\nMill, odd 7 to 9")
  for _ in 0..tab.count(css(".problems li")) {
    tab.click(css(".problems li:first-child .give"))
    tab.click(role(:menuitem, "N"))
  }

  expect tab.value("Lines") == "[N]\nMill, odd 1 to 3\nMill, 15\n[S]\nMill, odd 7 to 9"
}

test "nothing is given away while a line can't be read" {
  tab = open_town("Quay, 1", "[N]\n[S]\nQuay 1")
  give_to(tab, "Give 1 Quay to", "N")
  expect tab.has_text(css(".toast"), "Mend the lines that can't be read first")
  expect houses(tab) == ["1 Quay: no district"]
}

test "a gift changes the kind of district that's shown, and leaves the other texts alone" {
  tab = open_town("Quay, 1", "[N]", service: "[Monday]")
  tab.click("Service")
  tab.click("Known addresses")
  give_to(tab, "Give 1 Quay to", "Monday")
  expect all_texts(tab) == ["[N]", "[Monday]\nQuay, 1", "Quay, 1"]
}

test "a gift can be excepted beside a whole side" {
  tab = open_town(
    "Mill Road, 1 to 48",
    "[North]\nMill Road, all, except odd\n[South]\nMill Road, even 4 to 8",
  )

  give_to(tab, "Give even 4 to 8 Mill Road to", "South")
  expect tab.texts(css(".legend span")).join(", ")
    == "North, 21, South, 3, Claimed twice, 0, Left out, 24"
  expect tab.count(css(".margin .faulty")) == 0
}
