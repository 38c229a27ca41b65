fn summary(sheet: Sheet) -> List<Text> {
  sheet.rules.map(rule => "{rule.line} {rule.district}: {rule.street} {rule.numbers.label()}")
}

test "each line belongs to the heading above it" {
  sheet = Sheet.read("""
    # Checked in May
    [North]
    Mill Road, odd 1 to 9  # by the weir

    [ South ]
    MILL  road, 11
    [north]
    Quay, all
    """)

  expect summary(sheet)
    == ["3 North: mill road odd 1 to 9", "6 South: mill road 11", "8 North: quay all"]
  expect sheet.districts() == ["North", "South"]
  expect sheet.faults.is_empty()
}

test "a line that can't be read doesn't stop the others" {
  sheet = Sheet.read("Quay, 1\r\n[North]\r\nQuay, 2 to\r\nQuay, 3\r\n")
  expect summary(sheet) == ["4 North: quay 3"]
  expect sheet.faults.map(fault => fault.line) == [1, 3]
}

test "the lines under a broken heading don't fall to the district above" {
  heading = each("[South", "South]", "South:", "South:\u{a0}", "[]", "[South] Quay, 2", "[[South]]")
  sheet = Sheet.read("[North]\nQuay, 1\n{heading}\nQuay, 1 to 5")
  expect summary(sheet) == ["2 North: quay 1"]
  expect sheet.faults.map(fault => fault.line) == [3, 4]
}

expect Sheet.read("") == Sheet {}
