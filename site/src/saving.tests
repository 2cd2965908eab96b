// What one tab saves and brings back, also when the save is old or damaged, or storage is full.
import test_tabs { BrowserTab, css, wait }
import ./player {
  blocks, color, figures, first_answer, is_dimmed, is_iron, is_red, laid, marks, open, press,
  status,
}
import ./second_card { miss, miss_clue, missed_bars, missed_tab, racked_bars }

with test_tabs

test "a miss comes back after a reload, and a win ends the saved game" {
  set_time_limit(120s)  // It loads the page four times.
  tab = missed_tab()
  tab.reload()
  wait(200ms)
  expect blocks(tab) == missed_bars and figures(tab) == ["1 tap", "19.9° off"]
  expect status(tab).ends_with(miss_clue) and not is_dimmed(tab)
  expect is_red(color(tab, "#hand", 210, 240)) and is_red(color(tab, "#card-overlay", 390, 240))
  press(tab, "t shift+s t")
  expect figures(tab) == ["1 tap", "19.9° off"]
  press(tab, "2 s t")
  expect figures(tab) == ["Best: 2 taps", "2 taps", "0.0° off"]

  press(tab, "1 s")
  tab.reload()
  expect blocks(tab) == racked_bars and figures(tab) == ["Best: 2 taps", "0 taps", "No tap yet"]
  press(tab, miss)
  tab.reload()
  expect blocks(tab) == missed_bars and figures(tab) == ["Best: 2 taps", "1 tap", "19.9° off"]
}

test "a held block comes back on the rack, with nothing chosen and nothing to undo" {
  tab = open("/?card=2")
  press(tab, "1 down 2 down down 1 r")
  tab.reload()
  wait(200ms)
  expect blocks(tab) == [racked_bars[0], missed_bars[1]]
  expect figures(tab) == ["0 taps", "No tap yet"]
  expect tab.is_disabled("Undo") and tab.is_disabled("Turn")

  // Coming back is no free look at the pattern.
  expect not is_iron(color(tab, "#filings", 180, 360))
}

test "the filings come back as they fell at the last tap, though the blocks have moved" {
  tab = missed_tab()
  press(tab, "2 up")
  wait(1.5s)
  spots = [(180, 360), (180, 240), (200, 340), (400, 130)]
  before = spots.map(((x, y)) => color(tab, "#filings", x, y))
  expect is_iron(before[0]) and not is_iron(before[1])
  tab.reload()
  wait(400ms)
  expect spots.map(((x, y)) => color(tab, "#filings", x, y)) == before
}

test "after a look at another card, a figure that was out of date still is" {
  tab = missed_tab()
  press(tab, "2 s")
  tab.click("Cards 0/12")
  tab.click(css(".thumbnail", showing: "One bar"))
  expect blocks(tab) == ["bar, on the rack"]
  tab.click("Cards 0/12")
  expect tab.texts(css(".thumbnail small"))[..2] == ["Not matched yet", "In progress, 1 tap"]
  tab.click("Close")
  tab.back()
  expect blocks(tab) == [missed_bars[0], "bar, north at C3, south at A3"]
  expect figures(tab) == ["1 tap", "19.9° off"] and is_dimmed(tab)
  press(tab, "2 s")
  expect status(tab).ends_with(miss_clue) and not is_dimmed(tab)
  press(tab, "t")
  expect figures(tab) == ["1 tap", "19.9° off"]
}

test "emptying the tray and reloading keeps the count" {
  tab = missed_tab()
  tab.click("Empty the tray")
  tab.reload()
  expect blocks(tab) == racked_bars and figures(tab) == ["1 tap", "19.9° off"]
  press(tab, "1 down 2 down down s t")
  expect figures(tab) == ["Best: 2 taps", "2 taps", "0.0° off"]
}

// The page stored the second card's miss like this before there were hints or marks.
const old_tray = `{"columns":3,"rows":3,"pieces":[`
  + `{"block":{"shape":"bar","cells":[{"x":0,"y":0},{"x":1,"y":0},{"x":2,"y":0}],`
  + `"north":{"x":0,"y":0},"south":{"x":2,"y":0}},"place":"in_tray"},`
  + `{"block":{"shape":"bar","cells":[{"x":0,"y":2},{"x":1,"y":2},{"x":2,"y":2}],`
  + `"north":{"x":0,"y":2},"south":{"x":2,"y":2}},"place":"in_tray"}]}`

test "an old game and score still load, and marks leave that game's figure current" {
  tab = open("/?card=1")
  tab.store(:local, "game/2", `{"tray":` + old_tray + `,"tapped":` + old_tray + `,"taps":1}`)
  tab.store(:local, "scores", `{"fewest_taps":{"1":1}}`)
  tab.reload()
  expect figures(tab) == ["Best: 1 tap", "0 taps", "No tap yet"]
  tab.visit("/?card=2")
  expect blocks(tab) == missed_bars
  for label in ["B2, no mark", "B2, marked north", "B2, marked south"] {
    tab.click(label)
    expect figures(tab) == ["1 tap", "19.9° off"] and not is_dimmed(tab)
  }

  expect marks(tab).is_empty()
}

test "a damaged game opens afresh, and best scores are unaffected" {
  set_time_limit(120s)  // It loads the page four times, and lists the cards twice.
  tab = open("/?card=1")
  press(tab, first_answer)
  tab.visit("/?card=2")
  press(tab, miss)
  saved = tab.stored(:local, "game/2") else panic("the miss wasn't saved")
  for damaged in [saved.replace(`"y":2`, `"y":0`), "nonsense"] {
    tab.store(:local, "game/2", damaged)
    tab.reload()
    expect blocks(tab) == racked_bars and figures(tab) == ["0 taps", "No tap yet"]
    tab.click("Cards 1/12")
    expect tab.texts(css(".thumbnail small"))[..2] == ["Matched in 1 tap", "Not matched yet"]
  }
}

test "a saved game with a negative count of hints, or a mark outside the tray, opens afresh" {
  tab = open("/?card=2")
  press(tab, "h")
  tab.click("B2, no mark")
  saved = tab.stored(:local, "game/2") else panic("the game wasn't saved")
  for (was, now) in [(`"hints":1`, `"hints":-1`), (`"x":1,"y":1`, `"x":1,"y":3`)] {
    tab.store(:local, "game/2", saved.replace(was, now))
    tab.reload()
    expect blocks(tab) == racked_bars and marks(tab).is_empty() and figures(tab)[0] == "0 taps"
  }
}

test "numbers too large for the browser don't stop a card from opening" {
  set_time_limit(120s)  // It loads the page seven times.
  tab = open("/?card=2")
  press(tab, "1 down t")
  saved = tab.stored(:local, "game/2") else panic("the tap wasn't saved")
  for field in [`"taps":`, `"x":`] {
    for number in ["9007199254740991", "9223372036854775807", "1e400"] {
      tab.store(:local, "game/2", saved.replace("{field}1", "{field}{number}"))
      tab.reload()
      expect blocks(tab) == racked_bars and figures(tab) == ["0 taps", "No tap yet"]
    }
  }
}

test "if the browser can't save, play goes on, and a win still ends the saved game" {
  tab = open("/?card=2")
  press(tab, "1 down")
  tab.set_storage_full(true)
  press(tab, "2 down down t")
  expect blocks(tab) == missed_bars and figures(tab) == ["1 tap", "19.9° off"]
  press(tab, "2 s t")
  expect tab.is_visible("Next card") and tab.stored(:local, "game/2") is none
}

test "moves that couldn't be saved aren't thrown back to the last save" {
  tab = open("/?card=2")
  press(tab, "1 down")
  tab.set_storage_full(true)
  press(tab, "2 down down t")
  tab.hide()
  tab.show()
  tab.store(:local, "game/3", "another card's game")
  expect blocks(tab) == missed_bars and figures(tab) == ["1 tap", "19.9° off"]
  expect tab.is_enabled("Undo")
  press(tab, "2 s t")
  expect tab.is_visible("Matched") and figures(tab)[1..] == ["2 taps", "0.0° off"]
}

test "moves that couldn't be saved are saved with the next one that can be" {
  tab = open("/?card=5")
  press(tab, "1 down")
  tab.set_storage_full(true)
  press(tab, "h t")
  tab.set_storage_full(false)
  tab.click("B2, no mark")
  tab.reload()
  expect laid(tab) == ["hook, north at C1, south at A2"] and marks(tab) == ["B2, marked north"]
  expect figures(tab) == ["1 tap, 1 hint", "30.8° off"]
}
