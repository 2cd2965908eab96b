// One card, played in two tabs.
import test_tabs { BrowserTab, css, wait }
import ./player { blocks, chosen, color, figures, is_iron, is_red, open, press, status }

with test_tabs

// These are on the second card.
const miss = "1 down 2 down down t"
const missed_bars: List<Text> = ["bar, north at A1, south at C1", "bar, north at A3, south at C3"]
const racked_bars: List<Text> = ["bar, on the rack", "bar, on the rack"]

fn laid(tab: BrowserTab) -> List<Text> { blocks(tab).filter(block => block.contains("north")) }

test "a key in an old tab acts on the newer game" {
  set_time_limit(120s)
  (first, second) = (open("/?card=12"), open("/?card=12"))
  press(first, "h h h h t")
  four = laid(first)
  expect four.size == 4
  press(second, "t")
  for tab in [second, first] {
    expect laid(tab) == four and figures(tab) == ["1 tap, 4 hints", "26.8° off"]
    expect status(tab).starts_with("8 of 14 poles are right.")
  }

  first.reload()
  expect laid(first) == four and figures(first) == ["1 tap, 4 hints", "26.8° off"]
  expect status(first).starts_with("8 of 14 poles are right.")
  press(second, "h")
  expect figures(second)[0] == "1 tap, 5 hints"
  expect status(second).starts_with("Hint: zigzag, north at B4, south at A2.")
  first.reload()
  expect laid(first).size == 5 and laid(first) == laid(second)
  expect figures(first)[0] == "1 tap, 5 hints"
}

test "an old tab that was holding a block takes up the newer game, with nothing to undo" {
  set_time_limit(120s)
  first = open("/?card=2")
  press(first, "1 down 2 down up")
  second = open("/?card=2")
  expect blocks(first) == [missed_bars[0], "bar, held above the tray"]
  press(second, "2 down down t")
  key = each("1", "escape")
  press(first, key)
  expect blocks(first) == missed_bars and figures(first) == ["1 tap", "19.9° off"]
  expect chosen(first) == missed_bars[..if key == "1" { 1 } else { 0 }]
  expect first.is_disabled("Undo")
  second.reload()
  expect blocks(second) == missed_bars and figures(second) == ["1 tap", "19.9° off"]
}

test "after a win in one tab, the other starts afresh, and the winner goes on showing it" {
  set_time_limit(120s)
  (first, second) = (open("/?card=2"), open("/?card=2"))
  press(first, miss)
  press(second, "2 s t")
  expect figures(second) == ["Best: 2 taps", "2 taps", "0.0° off"]
  press(first, "t")
  expect blocks(first) == racked_bars and figures(first) == ["Best: 2 taps", "0 taps", "No field"]
  press(first, "1 down")
  expect second.is_visible("Matched") and figures(second) == ["Best: 2 taps", "2 taps", "0.0° off"]

  // Playing on after a win isn't saved.
  press(second, "1 s t")
  expect second.is_visible("Matched")
  first.reload()
  expect blocks(first) == [missed_bars[0], racked_bars[1]]
}

test "moves that couldn't be saved aren't thrown back to the last save" {
  set_time_limit(120s)
  tab = open("/?card=2")
  press(tab, "1 down")
  tab.set_storage_full(true)
  press(tab, "2 down down t")
  tab.hide()
  tab.show()
  tab.store(:local, "game/3", "another card's game")
  expect blocks(tab) == missed_bars and figures(tab) == ["1 tap", "19.9° off"]
  expect tab.is_enabled("Undo")
  press(tab, "2 s t")
  expect tab.is_visible("Matched") and figures(tab)[1..] == ["2 taps", "0.0° off"]
}

test "opening a card, choosing a block or playing another card disturbs no other tab" {
  set_time_limit(120s)
  first = open("/?card=2")
  press(first, "1 down 2 down up")
  second = open("/?card=2")
  press(second, "2 1 escape 1")
  press(open("/?card=1"), "1 r down right t")
  press(first, "s")
  expect blocks(first)[1] == "bar, held above the tray" and first.is_enabled("Undo")

  // Nor does choosing a block when that sends a held one to the rack.
  press(second, "2")
  press(first, "1")
  expect chosen(second) == [racked_bars[1]]
}

// The tap is all that changes here.
test "another tab's tap brings its filings and its ring" {
  set_time_limit(120s)
  (first, second) = (open("/?card=2"), open("/?card=2"))
  press(first, "1 down 2 down down")
  wait(1s)
  expect not is_iron(color(second, "#filings", 180, 360))
  press(first, "t")
  wait(400ms)
  expect is_iron(color(second, "#filings", 180, 360))
  expect is_red(color(second, "#hand", 210, 240)) and is_red(color(second, "#card-marks", 390, 240))
}
