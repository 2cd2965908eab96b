import test_tabs { BrowserTab, css, wait }
import ./player { blocks, color, figures, is_dimmed, is_iron, is_red, open, press, status }
import ./second_card { miss, miss_clue, missed_bars, missed_tab, racked_bars }

with test_tabs

test "a miss comes back after a reload, and a win ends the saved game" {
  set_time_limit(120s)
  tab = missed_tab()
  tab.reload()
  wait(200ms)
  expect blocks(tab) == missed_bars and figures(tab) == ["1 tap", "19.9° off"]
  expect status(tab).ends_with(miss_clue) and not is_dimmed(tab)
  expect is_red(color(tab, "#hand", 210, 240)) and is_red(color(tab, "#card-marks", 390, 240))
  press(tab, "t shift+s t")
  expect figures(tab) == ["1 tap", "19.9° off"]
  press(tab, "2 s t")
  expect figures(tab) == ["Best: 2 taps", "2 taps", "0.0° off"]

  press(tab, "1 s")
  tab.reload()
  expect blocks(tab) == racked_bars and figures(tab) == ["Best: 2 taps", "0 taps", "No tap yet"]
  press(tab, miss)
  tab.reload()
  expect blocks(tab) == missed_bars and figures(tab) == ["Best: 2 taps", "1 tap", "19.9° off"]
}

test "a held block comes back on the rack, with nothing chosen and nothing to undo" {
  set_time_limit(120s)
  tab = open("/?card=2")
  press(tab, "1 down 2 down down 1 r")
  tab.reload()
  wait(200ms)
  expect blocks(tab) == [racked_bars[0], missed_bars[1]]
  expect figures(tab) == ["0 taps", "No tap yet"]
  expect tab.is_disabled("Undo") and tab.is_disabled("Turn")

  // Coming back is no free look at the pattern.
  expect not is_iron(color(tab, "#filings", 180, 360))
}

test "the filings come back as they fell at the last tap, though the blocks have moved" {
  set_time_limit(120s)
  tab = missed_tab()
  press(tab, "2 up")
  wait(1.5s)
  spots = [(180, 360), (180, 240), (200, 340), (400, 130)]
  before = spots.map(((x, y)) => color(tab, "#filings", x, y))
  expect is_iron(before[0]) and not is_iron(before[1])
  tab.reload()
  wait(400ms)
  expect spots.map(((x, y)) => color(tab, "#filings", x, y)) == before
}

test "after a look at another card, a figure that was out of date still is" {
  set_time_limit(120s)
  tab = missed_tab()
  press(tab, "2 s")
  tab.click("Cards 0/12")
  tab.click(css(".thumbnail", showing: "One bar"))
  expect blocks(tab) == ["bar, on the rack"]
  tab.click("Cards 0/12")
  expect tab.texts(css(".thumbnail small"))[..2] == ["Not matched yet", "In progress, 1 tap"]
  tab.click("Close")
  tab.back()
  expect blocks(tab) == [missed_bars[0], "bar, north at C3, south at A3"]
  expect figures(tab) == ["1 tap", "19.9° off"] and is_dimmed(tab)
  press(tab, "2 s")
  expect status(tab).ends_with(miss_clue) and not is_dimmed(tab)
  press(tab, "t")
  expect figures(tab) == ["1 tap", "19.9° off"]
}

test "emptying the tray and reloading keeps the count" {
  set_time_limit(120s)
  tab = missed_tab()
  tab.click("Empty the tray")
  tab.reload()
  expect blocks(tab) == racked_bars and figures(tab) == ["1 tap", "19.9° off"]
  press(tab, "1 down 2 down down s t")
  expect figures(tab) == ["Best: 2 taps", "2 taps", "0.0° off"]
}

test "tabs on different cards each keep their own game, and a dealt card its best score" {
  set_time_limit(120s)
  first = open("/?card=small-1")
  expect figures(first) == ["0 taps", "No tap yet"]
  press(first, "4 f down 3 r s down")
  half_done = blocks(first)
  expect half_done[2..] == ["elbow, north at C2, south at D1", "tee, north at C1, south at B2"]
  second = missed_tab()
  first.reload()
  second.reload()
  expect blocks(first) == half_done and figures(first) == ["0 taps", "No tap yet"]
  expect blocks(second) == missed_bars and figures(second) == ["1 tap", "19.9° off"]

  press(first, "1 r s down 2 down t")
  expect figures(first) == ["Best: 1 tap", "1 tap", "0.0° off"]
  first.reload()
  second.reload()
  expect figures(first) == ["Best: 1 tap", "0 taps", "No tap yet"] and blocks(second) == missed_bars
}

test "a damaged game opens afresh, and best scores are unaffected" {
  set_time_limit(120s)
  tab = open("/?card=1")
  press(tab, "1 r down right t")
  tab.visit("/?card=2")
  press(tab, miss)
  saved = tab.stored(:local, "game/2") else panic("the miss wasn't saved")
  for damaged in [saved.replace(`"y":2`, `"y":0`), "nonsense"] {
    tab.store(:local, "game/2", damaged)
    tab.reload()
    expect blocks(tab) == racked_bars and figures(tab) == ["0 taps", "No tap yet"]
    tab.click("Cards 1/12")
    expect tab.texts(css(".thumbnail small"))[..2] == ["Matched in 1 tap", "Not matched yet"]
  }
}

test "numbers too large for the browser don't stop a card from opening" {
  set_time_limit(120s)
  tab = open("/?card=2")
  press(tab, "1 down t")
  saved = tab.stored(:local, "game/2") else panic("the tap wasn't saved")
  for field in [`"taps":`, `"x":`] {
    for number in ["9007199254740991", "9223372036854775807", "1e400"] {
      tab.store(:local, "game/2", saved.replace("{field}1", "{field}{number}"))
      tab.reload()
      expect blocks(tab) == racked_bars and figures(tab) == ["0 taps", "No tap yet"]
    }
  }
}

test "if the browser can't save, play goes on, and a win still ends the saved game" {
  set_time_limit(120s)
  tab = open("/?card=2")
  press(tab, "1 down")
  tab.set_storage_full(true)
  press(tab, "2 down down t")
  expect blocks(tab) == missed_bars and figures(tab) == ["1 tap", "19.9° off"]
  press(tab, "2 s t")
  expect tab.is_visible("Next card") and tab.stored(:local, "game/2") is none
}
