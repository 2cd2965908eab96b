// The count of right poles, in the message after a miss.
import test_tabs { BrowserTab, css }
import ./player { blocks, figures, is_dimmed, marks, open, press, ring, status }
import ./second_card { miss_clue, missed_tab }

with test_tabs

fn expect_miss(tab: BrowserTab, gap: Str, count: Str) {
  expect tab.texts(css("#gap")) == ["{gap} off"] and not is_dimmed(tab)
  expect status(tab).starts_with("{count} {ring}")
}

test "a move drops the count of poles, undo and a reload keep it, and a win has none" {
  message = "2 of 4 poles are right. {ring} {miss_clue}"
  tab = missed_tab()
  expect status(tab) == message and figures(tab) == ["1 tap", "19.9° off"]
  press(tab, "2 s")
  expect status(tab)
    == "Every block is in. Tap the edge of the paper, or the button, to settle the filings."
  press(tab, "ctrl+z")
  expect status(tab) == message
  tab.reload()
  expect status(tab) == message and figures(tab) == ["1 tap", "19.9° off"]
  press(tab, "2 s t")
  expect figures(tab) == ["Best: 2 taps", "2 taps", "0.0° off"]
  expect status(tab) == "The filings match! You found the very packing that the card was made from."
}

test "no poles are right, and one pole is" {
  tab = open("/?card=1")
  press(tab, "1 down t")
  expect blocks(tab) == ["bar, north at A1, south at C1"]
  expect_miss(tab, "42.9°", "0 of 2 poles are right.")

  tab.visit("/?card=3")
  press(tab, "1 r down down t")
  expect blocks(tab)[0] == "domino, north at A2, south at A3"
  expect_miss(tab, "46.5°", "1 of 4 poles is right.")
}

test "poles count on a block that no solution has, and a pencil mark doesn't" {
  tab = open("/?card=5")
  press(tab, "1 s down down t")
  expect blocks(tab)[0] == "domino, north at B2, south at A2"
  expect_miss(tab, "33.8°", "2 of 6 poles are right.")
  message = status(tab)
  tab.click("C1, no mark")
  expect marks(tab) == ["C1, marked north"] and status(tab) == message
}

test "there's no count of poles for an empty tray, or while a block is held" {
  tab = open("/?card=2")
  press(tab, "t")
  expect figures(tab) == ["0 taps", "No field"]
  expect status(tab)
    == "Make your filings match the card. Drag a magnet into the tray, turn it, and tap the paper."
  press(tab, "1 down t")
  expect_miss(tab, "23.8°", "2 of 4 poles are right.")
  press(tab, "2 down up")
  expect status(tab)
    == "It doesn't fit like this, so you're holding it above the tray. Turn it again, or move it."
  press(tab, "escape")
  expect_miss(tab, "23.8°", "2 of 4 poles are right.")
}

test "the count of poles follows a hint that brings back the last tap's tray" {
  tab = open("/?card=2")
  press(tab, "h t 1 backspace h")
  expect figures(tab)[0] == "1 tap, 2 hints"
  expect status(tab)
    == "Hint: bar, north at A1, south at C1. 2 of 4 poles are right. {ring} "
      + "On the card, lines burst out of A3, so a pole belongs there."
}

test "a correct block raises the count of poles, even when it makes the figure worse" {
  tab = open("/?card=12")
  press(tab, "h h h t")
  expect_miss(tab, "25.6°", "6 of 14 poles are right.")
  press(tab, "h")
  expect not status(tab).contains("poles")
  press(tab, "t")
  expect_miss(tab, "26.8°", "8 of 14 poles are right.")
}

test "swapping one block's poles costs two, and reversing every pole costs none" {
  tab = open("/?card=12")
  for keys in ["h h h h h h h s t", "shift+s", "t"] {
    press(tab, keys)
    expect_miss(tab, "13.3°", "12 of 14 poles are right.")
  }
}
