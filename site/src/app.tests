import test_tabs
import ./player { color, is_iron, is_red, is_blue, open }

with test_tabs

test "the first card shows an upright bar's poles, and the bar waits on the rack" {
  tab = open("/")
  expect is_iron(color(tab, "#card", 300, 120)) and is_iron(color(tab, "#card", 300, 360))
  expect is_red(color(tab, "#tray", 261, 555)) and is_blue(color(tab, "#tray", 339, 555))
}
