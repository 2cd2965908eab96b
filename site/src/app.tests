import test_tabs { css, role }
import ./player { color, is_iron, is_red, is_blue, open }

with test_tabs

test "the first card shows an upright bar's poles, and the bar waits on the rack" {
  tab = open("/")
  expect is_iron(color(tab, "#card", 300, 120)) and is_iron(color(tab, "#card", 300, 360))
  expect is_red(color(tab, "#tray", 261, 555)) and is_blue(color(tab, "#tray", 339, 555))
}

test "the help states the margin, and lists the keys" {
  tab = open("/")
  tab.click("Help")
  expect tab.has_text(role(:dialog), "within 3° of the card's")
  tab.click("Keys")
  expect tab.has_text(css("dl.shortcuts"), "Swap poles")
  tab.click("Close")
  expect not tab.is_visible(role(:dialog))
}

test "sound stays off after a reload" {
  tab = open("/")
  tab.click("Turn sound off")
  tab.reload()
  expect tab.is_visible("Turn sound on")
}
