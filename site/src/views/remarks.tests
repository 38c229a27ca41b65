import test_tabs { css, open_tab }
import ../helpers { choose, houses, open_town, rewrite }

with test_tabs

test "mistakes come before doubts, and each leads to its line" {
  tab = open_town("Mill Road, 1", "[N]\nMill Rd, 1\nMill Road, 9 to 1")
  expect tab.texts(css(".remarks li")) == [
    "Line 3: This runs backward. 1 comes before 9.",
    "Line 2: No addresses are known on Mill Rd. Did you mean Mill Road?",
  ]
  expect tab.texts(css(".margin .faulty")) == ["3"]
  tab.click(css(".remarks .fault button"))
  expect tab.texts(css(".margin .current")) == ["3"]
  tab.type("Lines", "[N]\nMill Road, 1")
  expect tab.count(css(".remarks li")) == 0
}

test "the known addresses have remarks of their own, and a flood of them is cut short" {
  tab = open_town("what\n".repeat(53), "[N]\nQuay, 1")
  tab.click("Known addresses")
  expect tab.count(css(".remarks .fault")) == 50
  expect tab.is_visible("And 3 more.")
}

test "a side with no numbers that would be misread claims nothing, and stops Tidy and the export" {
  clauses = each(
    "1 to 47, odd",
    "1 to 20, odd and even",
    "1 to 20, all",
    "all, 1 to 20",
    "all, except 1 to 9, odd",
    "odd and even 1 to 20",
  )

  tab = open_town("Mill Road, 1 to 48", "[North]\nMill Road, {clauses}")
  expect tab.texts(css(".margin .faulty")) == ["2"]
  expect tab.texts(css(".headline")) == ["Assigned: 0 of 48 addresses."]
  choose(tab, "Export postal districts as CSV")
  expect tab.downloads().is_empty()
  tab.click("Tidy")
  expect tab.has_text(css("dialog"), "Mend the lines that can't be read first")
}

test "a whole side that can't be misread is accepted" {
  (clauses, count) = each(
    ("odd and even", 48),
    ("odd, even 1 to 20", 34),
    ("all 1 to 20, odd", 34),
    ("odd 9 to 13, even", 27),
    ("4, odd", 25),
    ("1 to 47, except odd", 23),
    ("all, except odd, 4", 23),
    ("odd 1 to 9 and even 2 to 10", 10),
  )

  tab = open_town("Mill Road, 1 to 48", "[North]\nMill Road, {clauses}")
  expect tab.count(css(".margin .faulty")) == 0
  expect tab.texts(css(".districts span")) == ["North", "{count}"]
}

test "a comma in a large number claims nothing until it's mended" {
  tab = open_town("Mill Road, 1, 200, 1200", "[North]\nMill Road, 1 to 1,200")
  expect tab.texts(css(".margin .faulty")) == ["2"]
  expect tab.texts(css(".headline")) == ["Assigned: 0 of 3 addresses."]
  tab.type("Lines", "[North]\nMill Road, 1 to 1200")
  expect houses(tab) == ["1 Mill Road: North", "200 Mill Road: North", "1200 Mill Road: North"]
  tab.type("Lines", "[North]\nMill Road, 1 to 1, 200")
  expect houses(tab)
    == ["1 Mill Road: North", "200 Mill Road: North", "1200 Mill Road: no district"]
}

test "the example town has no mistake" {
  tab = open_tab("/")
  tab.click(each("Postal", "Service", "Known addresses"))
  expect tab.count(css(".margin .faulty")) == 0
}

test "a house that's added after except stays an exception, and gets a remark" {
  (line, named, count) = each(
    ("1 to 48, except 31, 33", none, 109),
    ("1 to 48, except 31, 33, 49, 12A", some("49"), 109),
    ("1 to 48, except 31, 33, 12A", some("12A"), 109),
    ("1 to 48, 49, 12A, except 31, 33", none, 111),
  )

  tab = open_tab("/")
  tab.click("Known addresses")
  rewrite(tab, "1 to 48, except 31, 33", line)
  expect tab.texts(css(".remarks li"))
    == if named is some(house) {
      [
        "Line 4: The exception {house} takes out no address of this line. Houses go before “except”.",
      ]
    } else {
      []
    }

  expect tab.has_text(css(".headline"), "of {count} addresses.")
  choose(tab, "Export postal districts as CSV")
  expect tab.downloads().size == 1
}

test "a known line whose street begins like the rest of a number is read as before, with a remark" {
  made_up = ["A Mill Road", "to 14 Mill Road", "- 14 Mill Road", "1/2 Mill Road"]
  sound = "12A Mill Road\n12 Old Mill Road\n12 5th Avenue\n12 Tower Hill\nA Street, 12"
  tab = open_town("{made_up.map(street => "12 {street}\n").join("")}{sound}", "")
  tab.click("Known addresses")
  expect tab.texts(css(".remarks li")) == List.filled_by(4, i => {
    "Line {i + 1}: This is house 12 in a street called “{made_up[i]}”. If that's wrong, write the "
      + "street, a comma, and then its numbers."
  })

  expect houses(tab)[..4] == made_up.map(street => "12 {street}: no district")
}

test "a known range whose ends are over 4,000 apart is refused, whatever its exceptions leave" {
  tab = open_town("Quay, 1 to 4001, except 101 to 3900", "")
  tab.click("Known addresses")
  expect tab.is_visible("Assigned: 0 of 201 addresses.") and tab.count(css(".remarks li")) == 0
  rewrite(tab, "4001", "4002")
  expect tab.is_visible("No addresses are known yet.")
  expect tab.texts(css(".remarks li")) == ["Line 1: A street can have up to 2,000 known addresses."]
}

test "a Turkish name in another case, or with a curly apostrophe, is another street" {
  tab = open_town(
    "IŞIK SOKAK, 1 to 4\nSt John's Road, 1",
    "[N]\nIşık Sokak, all\nSt John’s Road, 1",
  )

  expect tab.texts(css(".headline")) == ["Assigned: 0 of 5 addresses."]
  expect tab.texts(css(".remarks li")) == [
    "Line 2: No addresses are known on Işık Sokak.",
    "Line 3: No addresses are known on St John’s Road. Did you mean St John's Road?",
  ]
}
