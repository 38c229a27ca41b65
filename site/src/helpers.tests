import test_tabs { BrowserTab, css, open_tab }

// Opens the page, and types a town over the example's addresses and postal lines.
pub fn open_town(addresses: Str, postal: Str) -> BrowserTab {
  tab = open_tab("/")
  tab.click("Known addresses")
  tab.type("Lines", addresses)
  tab.click("Postal")
  tab.type("Lines", postal)
  tab
}

// What a screen reader hears for each house, a column at a time.
pub fn houses(tab: BrowserTab) -> List<Text> {
  var names = List<Text>()
  for street in tab.texts(css(".street h2")) {
    card = ".street[aria-label=\"{street}\"]"
    for column in 1..=tab.count(css("{card} .column")) {
      for side in ["odd", "even"] {
        house = css("{card} .column:nth-child({column}) .{side} .house")
        if tab.count(house) == 1 { names.push(tab.name_of(house)) }
      }
    }
  }

  names
}
