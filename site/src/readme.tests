// The example in README.md, which has to run as it's shown there.
import test_tabs { css, open_tab, role }
import ./helpers { answer, choose, give_to }

with test_tabs

const typed = """
  [Riverside]
  Mill Road, odd 1 to 5
  Mill Road, odd 7 to 9
  Mill Road, even 2 to 6

  [Old Town]
  Mill Road, even 6 to 10
  """

const tidied = """
  [Riverside]
  Mill Road, odd 1 to 9
  Mill Road, even 2 to 4

  [Old Town]
  Mill Road, even 6 to 10A
  """

test "the README's example settles an overlap and a gap, is tidied, and gives a district's list" {
  set_time_limit(120s)
  tab = open_tab("/")
  choose(tab, "Start with nothing")
  tab.click("Replace")
  tab.click("Known addresses")
  tab.type("Lines", "Mill Road, 1 to 10, 10A")
  tab.click("Postal")
  tab.type("Lines", typed)
  expect tab.texts(css(".headline")) == ["Assigned: 9 of 11 addresses."]
  expect tab.texts(css(".problems .words"))
    == ["6 is claimed by Riverside and Old Town.", "10A is in no district."]

  expect answer(tab, "10A Mill Road") == "is in no district."
  expect tab.texts(css(".reasons li > span")) == ["Old Town stops at 10, and 10A comes after that."]

  give_to(tab, "Give 6 Mill Road to", "Old Town")
  tab.click(css(".problems .give"))
  tab.click(role(:menuitem, "Old Town"))
  expect tab.texts(css(".headline")) == ["Every known address has exactly one district."]

  tab.click("Tidy")
  tab.click("Make 1 join")
  expect tab.is_visible("Made 1 join. No known address changed district.")
  expect tab.value("Lines") == tidied

  tab.click("Download the addresses of Old Town")
  file = tab.downloads()[0]
  expect file.name == "postal-Old Town.csv"
  expect file.text().trim_prefix("\u{feff}").lines() == [
    "Street,Number,District",
    "Mill Road,6,Old Town",
    "Mill Road,8,Old Town",
    "Mill Road,10,Old Town",
    "Mill Road,10A,Old Town",
  ]
}
