import json
import test_tabs { BrowserTab, css, open_blank_tab }

// Opens the page on a town that was saved earlier.
pub fn open_town(addresses: Text, postal: Text, service: Text = "") -> BrowserTab {
  texts = Map.of([("postal", postal), ("service", service), ("addresses", addresses)], it => it)
  tab = open_blank_tab()
  tab.store(:local, "street-ranges", json.encode(texts))
  tab.visit("/")
  tab
}

// What a screen reader hears for each house, a column at a time.
pub fn houses(tab: BrowserTab) -> List<Text> {
  var names = List<Text>()
  for street in tab.texts(css(".street h2")) {
    card = ".street[aria-label=\"{street}\"]"
    for column in 1..=tab.count(css("{card} .column")) {
      for side in ["odd", "even"] {
        house = css("{card} .column:nth-child({column}) .{side} .house")
        if tab.count(house) == 1 { names.push(tab.name_of(house)) }
      }
    }
  }

  names
}

pub fn all_texts(tab: BrowserTab) -> List<Text> {
  ["Postal", "Service", "Known addresses"].map(title => {
    tab.click(title)
    tab.value("Lines")
  })
}
