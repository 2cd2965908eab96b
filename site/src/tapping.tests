// Tapping the paper, and the filings, the figure and the ring that follow.
import test_tabs { css, wait }
import ./player {
  blocks, click_at, color, drag, figures, is_dimmed, is_iron, is_red, open, press, status,
}
import ./second_card { bar, miss, miss_clue, missed_tab }

with test_tabs

test "the paper's edge, the button and the key all settle the filings over the player's poles" {
  tab = open("/")
  press(tab, "1 down down")
  wait(500ms)
  expect not is_iron(color(tab, "#filings", 180, 240))
  match each(0..3) {
    0 => click_at(tab, 50, 400)
    1 => tab.click("Tap the paper")
    else => press(tab, "t")
  }

  wait(1.5s)
  expect is_iron(color(tab, "#filings", 180, 240)) and is_iron(color(tab, "#filings", 420, 240))
  expect not is_iron(color(tab, "#filings", 300, 120))
}

test "a swipe across the paper isn't a tap" {
  tab = open("/")
  drag(tab, (50, 400), (50, 100))
  expect tab.texts(css("#gap")) == ["No tap yet"]
}

// A separate program gave this gap, and a ring on B2. That is at (300, 240), and the radius is 90.
test "a miss shows the gap, and is circled on both sheets" {
  tab = missed_tab()
  wait(200ms)
  expect tab.texts(css("#gap")) == ["19.9° off"]
  expect tab.texts(css("#taps")) == ["1 tap"]
  expect not tab.bounding_box(css(".needle")).overlaps(tab.bounding_box(css(".margin")))
  for canvas in ["#card-overlay", "#hand"] {
    for (x, y) in [(210, 240), (390, 240), (300, 150)] { expect is_red(color(tab, canvas, x, y)) }
  }
}

test "mending a miss wins and clears the ring, and reversing every pole still matches" {
  tab = open("/?card=2")
  press(tab, "{miss} 2 s")
  expect not tab.is_visible("Matched")
  press(tab, "t")
  wait(200ms)
  expect tab.is_visible("Matched") and tab.texts(css("#gap")) == ["0.0° off"]
  expect status(tab).starts_with("The filings match")
  expect not is_red(color(tab, "#hand", 210, 240))

  tab.click("Reverse every pole")
  expect blocks(tab) == ["bar, north at C1, south at A1", "bar, north at A3, south at C3"]
  expect tab.texts(css("#gap")) == ["0.0° off"] and tab.texts(css("#taps")) == ["2 taps"]
}

test "another packing wins, and a miss after that takes nothing from the win" {
  tab = open("/?card=2")
  press(tab, "1 r down 2 r s down right t")
  expect blocks(tab) == [bar("A1", "A3"), bar("C3", "C1")]
  expect figures(tab) == ["Best: 1 tap", "1 tap", "0.0° off"]
  expect status(tab)
    == "The filings match! The card was made from a different packing, but any that matches wins."
  press(tab, "1 s t")
  expect figures(tab) == ["Best: 1 tap", "1 tap", "19.9° off"]
  expect status(tab).starts_with("2 of 4 poles are right.")
  expect tab.is_visible("Matched") and tab.is_visible("Next card") and tab.is_disabled("Hint")
}

// The domino is right, and the hook needs flipping. A separate program gave this gap and ring.
test "the ring and its clue are about the block that's wrong" {
  tab = open("/?card=4")
  press(tab, "2 down 1 r down right right right down t")
  wait(200ms)
  expect blocks(tab) == ["domino, north at D2, south at D3", "hook, north at A1, south at C2"]
  expect tab.texts(css("#gap")) == ["36.7° off"]
  expect is_red(color(tab, "#card-overlay", 150, 180)) and is_red(color(tab, "#hand", 330, 180))
  expect status(tab).ends_with("You have a pole at A1, where the card has no burst.")
}

// After the same miss, the hook is mended and the domino taken out. A separate program gave the new
// gap, and a ring on C3, which is at (360, 360).
test "a move dims the figure, dashes the ring and drops the clue, and a tap renews them all" {
  tab = open("/?card=4")
  press(tab, "2 down 1 r down right right right down t")
  wait(200ms)
  expect not is_dimmed(tab) and is_red(color(tab, "#hand", 328, 196))

  press(tab, "2 f 1 backspace")
  wait(200ms)
  expect is_dimmed(tab) and tab.texts(css("#gap")) == ["36.7° off"]
  expect is_red(color(tab, "#hand", 330, 186)) and not is_red(color(tab, "#hand", 328, 196))
  expect status(tab) == "1 block to go. You can tap the paper at any time."

  press(tab, "t")
  wait(200ms)
  expect blocks(tab) == ["domino, on the rack", "hook, north at C1, south at A2"]
  expect not is_dimmed(tab) and tab.texts(css("#gap")) == ["18.0° off"]
  expect status(tab).ends_with("On the card, lines burst out of D3, so a pole belongs there.")
  for canvas in ["#card-overlay", "#hand"] {
    expect is_red(color(tab, canvas, 270, 360)) and is_red(color(tab, canvas, 450, 360))
    expect not is_red(color(tab, canvas, 330, 186))
  }
}

test "taps on an empty or unchanged tray stay out of the score, and a miss saves none" {
  tab = open("/?card=2")
  press(tab, "t")
  expect tab.texts(css("#taps")) == ["0 taps"]
  press(tab, "{miss} 2 f s t")
  expect tab.texts(css("#taps")) == ["1 tap"] and tab.is_visible("Cards 0/12")
  press(tab, "2 s t")
  tab.click("Cards 1/12")
  expect tab.texts(css(".thumbnail small"))[..2] == ["Not matched yet", "Matched in 2 taps"]
}

test "reversing every pole after a miss keeps its clue, and isn't another try" {
  tab = open("/?card=2")
  press(tab, "{miss} shift+s t")
  expect tab.texts(css("#taps")) == ["1 tap"]
  press(tab, "shift+s")
  expect not is_dimmed(tab)
  expect status(tab).ends_with(miss_clue)
}

test "with reduced motion, the filings settle at once" {
  tab = open("/")
  tab.set_reduced_motion(true)
  press(tab, "1 down t")
  wait(150ms)
  expect is_iron(color(tab, "#filings", 180, 120))
}

test "a tap shows the filings, and reaching for a block shows the tray again" {
  tab = open("/")
  press(tab, "1 down t")
  wait(500ms)
  expect tab.count(css("#filings.faint")) == 0 and not is_red(color(tab, "#tray", 140, 120))
  press(tab, "1")
  wait(500ms)
  expect tab.count(css("#filings.faint")) == 1 and is_red(color(tab, "#tray", 140, 120))
}

// The judge puts an empty tray's ring on A1, where it would pass through (165, 86).
test "a tap on an empty tray shows no field, with no needle or ring, until the next tap" {
  tab = open("/?card=12")
  press(tab, "t")
  for is_reloaded in [false, true] {
    if is_reloaded { tab.reload() }
    wait(200ms)
    expect figures(tab) == ["0 taps", "No field"] and tab.count(css(".needle")) == 0
    for canvas in ["#card-overlay", "#hand"] { expect color(tab, canvas, 165, 86).a == 0 }
  }

  press(tab, "h")
  expect figures(tab)[1] == "No field"
  press(tab, "t")
  expect figures(tab)[1].ends_with("° off") and tab.count(css(".needle")) == 1
}
