import test_tabs { css }
import ../helpers { open_town }

with test_tabs

test "houses take their district's hue, and a gap has none" {
  tab = open_town("Quay, 1 to 4", "[N]\nQuay, 1, 4\n[S]\nQuay, 2")
  styles = List.filled_by(4, i => tab.attribute(css(".house", text: "{i + 1}"), "style") else "")
  expect styles == ["--hue: 245;", "--hue: 150;", "", "--hue: 245;"]
}

test "a house, its bar, its line's number and the legend share a hue, and an overlap has two" {
  tab = open_town("Quay, 1, 2", "[N]\nQuay, 2\n[S]\nQuay, 1 to 2")
  for selector in [".odd .house", ".odd .bar", "#line-4", ".legend li:nth-child(2) .district"] {
    expect tab.attribute(css(selector), "style") == "--hue: 150;"
  }

  expect tab.attribute(css(".overlap.house"), "style") == "--hue: 245; --second-hue: 150;"
}
