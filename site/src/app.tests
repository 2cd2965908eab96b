import test_tabs { css, open_tab, wait }

with test_tabs

test "filings heap up on the card at the bar's two poles" {
  tab = open_tab("/")
  wait(100ms)
  expect tab.color_at(css("#card"), 300.0, each(120.0, 360.0)).r < 80
}
