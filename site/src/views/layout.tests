import test_tabs { css, open_tab }

with test_tabs

test "on a phone nothing overflows, and a picked house's answer is in sight" {
  tab = open_tab("/")
  tab.type("Look up an address", "1 Ferry Lane")
  tab.resize(360, 740)
  expect tab.value("Look up an address") == "1 Ferry Lane"
  tab.click("22 Mill Road: claimed by Riverside and Old Town")
  expect not tab.overflows_horizontally(css("html"))
  answer = tab.bounding_box(css(".verdict"))
  expect 0.0 < answer.y and answer.y + answer.height < 740.0
}
