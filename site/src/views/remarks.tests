import test_tabs { css }
import ../helpers { open_town }

with test_tabs

test "mistakes come before doubts, and each leads to its line" {
  tab = open_town("Mill Road, 1", "[N]\nMill Rd, 1\nMill Road, 9 to 1")
  expect tab.texts(css(".remarks li")) == [
    "Line 3: This runs backward. 1 comes before 9.",
    "Line 2: No addresses are known on Mill Rd. Did you mean Mill Road?",
  ]
  expect tab.texts(css(".margin .faulty")) == ["3"]
  tab.click(css(".remarks .fault button"))
  expect tab.texts(css(".margin .current")) == ["3"]
  tab.type("Lines", "[N]\nMill Road, 1")
  expect tab.count(css(".remarks li")) == 0
}

test "the known addresses have remarks of their own, and a flood of them is cut short" {
  tab = open_town("what\n".repeat(53), "[N]\nQuay, 1")
  tab.click("Known addresses")
  expect tab.count(css(".remarks .fault")) == 50
  expect tab.is_visible("And 3 more.")
}
