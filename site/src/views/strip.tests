import test_tabs { css }
import ../helpers { open_town }

with test_tabs

test "houses take their district's hue, and a gap has none" {
  tab = open_town("Quay, 1 to 4", "[N]\nQuay, 1, 4\n[S]\nQuay, 2")
  styles = List.filled_by(4, i => tab.attribute(css(".house", text: "{i + 1}"), "style") else "")
  expect styles == ["--hue: 245;", "--hue: 150;", "", "--hue: 245;"]
}

test "a house, its bar, its line's number and the legend share a hue, and an overlap has two" {
  tab = open_town("Quay, 1, 2", "[N]\nQuay, 2\n[S]\nQuay, 1 to 2")
  for selector in [".odd .house", ".odd .bar", "#line-4", ".legend li:nth-child(2) .district"] {
    expect tab.attribute(css(selector), "style") == "--hue: 150;"
  }

  expect tab.attribute(css(".overlap.house"), "style") == "--hue: 245; --second-hue: 150;"
}

test "the eighth district doesn't look like the sixth" {
  tab = open_town("Quay, 1, 2", "[A]\n[B]\n[C]\n[D]\n[E]\n[F]\nQuay, 1\n[G]\n[H]\nQuay, 2")
  hues = [".odd .house", ".even .house"].map(house => {
    style = tab.attribute(css(house), "style") else ""
    style.trim_prefix("--hue: ").cut(';').0.to_int() else panic("a house has a hue")
  })

  expect (hues[0] - hues[1]).abs() >= 20
}

test "the arrow keys walk along a strip and across the road" {
  tab = open_town("Quay, 1, 2, 4, 5", "[N]\nQuay, all")
  expect tab.count(css(".house[tabindex=\"0\"]")) == 1
  tab.focus("1 Quay: N")
  for (key, reached) in [("right", 5), ("right", 5), ("down", 4), ("left", 2), ("up", 1)] {
    tab.press(key)
    expect tab.is_focused("{reached} Quay: N")
    expect tab.texts(css(".verdict h3")) == ["{reached} Quay"]
  }
}
