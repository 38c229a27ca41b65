import test_tabs { css, open_tab }
import ../helpers { all_texts, houses, open_town }

with test_tabs

test "tidying the example joins three pairs, explains a fourth, and moves no house" {
  tab = open_tab("/")
  before = houses(tab)
  tab.click("Tidy")
  expect tab.texts(css(".left-apart li"))
    == ["Market Street, lines 13 and 14: one range would take in 10A, which is a known address."]
  tab.click("Make 3 joins")
  expect tab.value("Lines").lines().filter(line => line.has(',')) == [
    "Mill Road, odd 1 to 47A, except 13",
    "Mill Road, even 2 to 24",
    "Ferry Lane, 1 to 16",
    "Mill Road, 13  # faces the square",
    "Mill Road, even 22 to 40",
    "Market Street, 1 to 10",
    "Market Street, 11 to 18",
    "Mill Road, even 46 to 48",
    "Market Street, 19 to 30",
    "Pippin Close, odd 1 to 13, even",
  ]
  expect houses(tab) == before
  tab.click("Tidy")
  expect tab.is_visible("There's nothing that can safely be joined.")
}

test "distant ranges are joined on request, and Cancel changes nothing" {
  tab = open_town("Quay, 1, 9", "[N]\nQuay, 1\nQuay, 9")
  tab.click("Tidy")
  expect tab.is_visible("There's nothing that can safely be joined.")
  tab.click("Also join across numbers that have no known house")
  tab.click("Cancel")
  expect tab.value("Lines") == "[N]\nQuay, 1\nQuay, 9"
  tab.click("Tidy")
  tab.click("Also join across numbers that have no known house")
  tab.click("Make 1 join")
  expect tab.value("Lines") == "[N]\nQuay, odd 1 to 9"
}

test "tidying waits until every line can be read" {
  tab = open_town("Quay, 1", "[N]\nQuay, 1\nQuay, 3\nQuay")
  tab.click("Tidy")
  expect tab.has_text(css("dialog"), "Mend the lines that can't be read first")
  expect tab.texts(css("dialog button")) == ["Close"]
}

test "a change in another tab while the dialog is open is taken into account" {
  tab = open_town("Quay, 1, 3", "[N]\nQuay, 1\nQuay, 3")
  tab.click("Tidy")
  expect tab.is_visible("Make 1 join")
  other = open_tab("/")
  other.click("Known addresses")
  other.type("Lines", "Quay, 1, 1A, 3")
  expect tab.is_visible("There's nothing that can safely be joined.")
}

test "Tidy previews and changes the kind of district that's shown, and no other text" {
  tab = open_town("Quay, 1", "[N]\nQuay, 5, 7", service: "[Monday]\nQuay, 1, 3")
  tab.click("Service")
  tab.click("Known addresses")
  tab.click("Tidy")
  expect tab.has_text(css(".changes"), "Quay, 1, 3")
  expect tab.has_text(css(".changes"), "Quay, odd 1 to 3")
  tab.click("Make 1 join")
  expect all_texts(tab) == ["[N]\nQuay, 5, 7", "[Monday]\nQuay, odd 1 to 3", "Quay, 1"]
}

test "a range that's joined beside a whole side still names its side" {
  tab = open_town("Mill Road, 1 to 48", "[North]\nMill Road, all 1 to 9, odd\nMill Road, 10 to 20")
  expect tab.texts(css(".headline")) == ["Assigned: 34 of 48 addresses."]
  tab.click("Tidy")
  tab.click("Make 1 join")
  expect tab.value("Lines") == "[North]\nMill Road, all 1 to 20, odd"
  expect tab.texts(css(".headline")) == ["Assigned: 34 of 48 addresses."]
  expect tab.count(css(".margin .faulty")) == 0
}

test "a join drops an idle exception with its remark, and leaves a comment on a line of its own" {
  tab = open_town(
    "Quay, 1 to 19",
    "[N]\nQuay, odd 1 to 9, except 5, even 2 to 8\nQuay, odd 11 to 19  # by order 7",
  )

  expect tab.texts(css(".remarks li"))
    == ["Line 2: The exception even 2 to 8 takes nothing out of this line's ranges."]
  expect tab.texts(css(".headline")) == ["Assigned: 9 of 19 addresses."]
  tab.click("Tidy")
  tab.click("Make 1 join")
  expect tab.value("Lines") == "[N]\nQuay, odd 1 to 19, except 5\n# by order 7"
  expect tab.count(css(".remarks li")) == 0
  expect tab.texts(css(".headline")) == ["Assigned: 9 of 19 addresses."]
}
