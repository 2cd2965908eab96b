// The first screen, the help and the sound button.
import test_tabs { css, role }
import ./player { blocks, color, figures, is_blue, is_iron, is_red, open, press, ring, status }

with test_tabs

test "the first card shows an upright bar's poles, and the bar waits on the rack" {
  tab = open("/")
  expect is_iron(color(tab, "#card", 300, 120)) and is_iron(color(tab, "#card", 300, 360))
  expect is_red(color(tab, "#tray", 261, 555)) and is_blue(color(tab, "#tray", 339, 555))
}

// README.md walks a newcomer through this.
test "the first card is missed, won, and won again with every pole reversed" {
  tab = open("/?card=1")
  press(tab, "1 down t")
  expect figures(tab) == ["1 tap", "42.9° off"]
  expect status(tab)
    == "0 of 2 poles are right. {ring} On the card, lines burst out of B1, so a pole belongs there."
  press(tab, "1 r t")
  expect figures(tab) == ["Best: 2 taps", "2 taps", "0.0° off"]
  expect status(tab) == "The filings match! You found the very packing that the card was made from."
  tab.click("Reverse every pole")
  expect blocks(tab) == ["bar, north at B3, south at B1"] and figures(tab)[1] == "2 taps"
  expect status(tab)
    == "The filings match! Every pole is the reverse of the card's, and filings can't tell the difference."
}

test "the help states the margin and where to tap, and lists the keys" {
  tab = open("/")
  tab.click("Help")
  expect tab.has_text(role(:dialog), "within 3° of the card's")
  expect tab.has_text(
    role(:dialog),
    "tap the paper outside the tray's cells, or use the button or T",
  )
  expect tab.has_text(role(:dialog), "A press on an empty cell does nothing.")
  expect tab.has_text(role(:dialog), "how many of the card's bursts have the right kind of pole")
  expect tab.has_text(role(:dialog), "Hint, or H, lays one block")
  expect tab.has_text(role(:dialog), "Press a cell of the card to mark it N")
  tab.click("Keys")
  expect tab.has_text(css("dl.shortcuts"), "Swap poles")
  tab.click("Close")
  expect not tab.is_visible(role(:dialog))
}

test "the eleventh card's tip sends the player to the clue's poles" {
  expect open("/?card=11").texts(css(".tip")) == [
    "The ring shows where the filings differ most. The mistake may lie outside it, so check the poles that the clue names.",
  ]
}

test "sound stays off after a reload" {
  tab = open("/")
  tab.click("Turn sound off")
  tab.reload()
  expect tab.is_visible("Turn sound on")
}

test "random play breaks nothing" {
  set_time_limit(180s)  // Its random steps reload the page and open dialogs.
  open("/?card=8").run_random_steps(40)
}
