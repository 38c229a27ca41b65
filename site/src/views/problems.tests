import test_tabs { css, open_tab }
import ../helpers { open_town }

with test_tabs

test "each gap and overlap is listed with the lines involved" {
  tab = open_tab("/")
  expect tab.texts(css(".problems .words")) == [
    "22 and 24 are claimed by Riverside and Old Town.",
    "42 and 44 are in no district.",
    "47B is in no district.",
    "10A is in no district.",
  ]
  expect tab.texts(css(".problems .line-link"))
    == ["Line 6", "Line 12", "Line 12", "Line 17", "Line 4", "Line 13", "Line 14"]
}

test "a long gap is counted, and three rivals are all named" {
  tab = open_town("Mill, odd 1 to 11", "[A]\nMill, 1\n[B]\nMill, 1\n[C]\nMill, 1")
  expect tab.texts(css(".problems .words"))
    == ["1 is claimed by A, B and C.", "5 addresses, odd 3 to 11, are in no district."]
}

test "a link puts the caret at the end of its line, even from another text" {
  tab = open_town("Mill, 1, 3", "[Nörth]\nMill, 1\n# end")
  tab.click("Known addresses")
  tab.click("Line 2")
  expect tab.is_focused("Lines")
  expect tab.texts(css(".margin .current")) == ["2"]
  tab.press(",")
  tab.press("3")
  expect tab.value("Lines") == "[Nörth]\nMill, 1,3\n# end"
  expect tab.count(css(".problems li")) == 0
}

test "a bar and its line pick each other out" {
  tab = open_town("Mill, 1 to 6", "[N]\nMill, odd, except 3\nMill, even 4 to 6")
  expect tab.texts(css(".bar span")) == ["2", "3"]
  expect tab.count(css(".column:nth-child(2) .odd .bar.hole")) == 1 and tab.count(css(".hole")) == 1
  tab.click(css(".even .bar.first"))
  expect tab.texts(css(".margin .current")) == ["3"] and tab.count(css(".bar.current")) == 2
  tab.press("up")
  expect tab.texts(css(".margin .current")) == ["2"] and tab.count(css(".bar.current")) == 3
}

test "the margin's numbers stay level with a long text" {
  tab = open_town("Mill, 1", "# a note\n".repeat(199) + "# the last")
  (field, last) = (tab.bounding_box("Lines"), tab.bounding_box(css("#line-200")))
  expect field.y + field.height - 8.0 == last.y + last.height
}
