import test_tabs { BrowserTab, css, open_tab }
import ../helpers { open_town }

with test_tabs

fn legend(tab: BrowserTab) -> Text { tab.texts(css(".legend span")).join(", ") }

test "the counts leave a disputed address out of both districts" {
  tab = open_tab("/")

  // Riverside has 22 odd and 11 even houses on Mill Road, and 15 on Ferry Lane.
  expect legend(tab)
    == "Riverside, 48, Old Town, 27, Orchard Hill, 28, Claimed twice, 2, Left out, 4"
  expect tab.texts(css(".headline")) == ["Assigned: 103 of 109 addresses."]
  tab.click("Service")
  expect legend(tab)
    == "Monday round, 39, Thursday round, 46, Narrow lorry, 24, Claimed twice, 0, Left out, 0"
  expect tab.texts(css(".headline")) == ["Every known address has exactly one district."]
  expect not tab.is_visible("Next problem")
}

test "Next problem visits each one in turn, and then starts again" {
  tab = open_tab("/")
  for expected in [
    "22 Mill Road", "42 Mill Road", "47B Mill Road", "10A Market Street", "22 Mill Road",
  ] {
    tab.click("Next problem")
    expect tab.texts(css(".verdict h3")) == [expected]
  }
}

test "an unreadable line is pointed out even when its text isn't open" {
  tab = open_town("Quay, 1\nQuay 2", "[N]\nQuay, 1")
  tab.click("Known addresses, line 2")
  expect tab.value("Lines") == "Quay, 1\nQuay 2"
  expect tab.texts(css(".margin .current")) == ["2"]
}

test "the bar's shares and each street's count match the addresses" {
  tab = open_tab("/")
  expect tab.texts(css(".street header span"))
    == ["49 addresses", "31 addresses", "15 addresses", "14 addresses"]
  for i, count in [48, 27, 28, 2, 4] {
    style = tab.attribute(css(".shares div:nth-child({i + 1})"), "style") else ""
    expect style.starts_with("flex-grow: {count};")
  }
}
