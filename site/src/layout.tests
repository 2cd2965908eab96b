// What's in view on phones and in other windows.
import test_tabs { BrowserTab, css, wait }
import ./player { click_at, color, drag, figures, is_iron, open, press, ring, status }
import ./second_card { miss, miss_clue }

with test_tabs

const sizes: List<(Int, Int)> = [
  (360, 640), (375, 667), (390, 664), (390, 800), (844, 390), (1280, 800),
]

fn open_at(address: Str, size: (Int, Int)) -> BrowserTab {
  tab = open(address)
  tab.set_reduced_motion(true)
  tab.resize(size.0, size.1)
  wait(200ms)
  tab
}

// Column B's letter is centered on x = 185.
test "on an upright phone, the card's capitals are at least 8 pixels high" {
  tab = open_at("/?card=12", (390, 800))
  middle = 185.0 * tab.bounding_box(css("#card")).width / 600.0
  inked_rows = List.filled_by(14, y => [-3.0, -2.0, -1.0].any(x => {
    seen = tab.color_at(css("#card"), middle + x, F64(y))
    Int(seen.b) > Int(seen.r) + 20
  }))

  expect inked_rows.count(is_inked => is_inked) >= 8
}

test "the stamp is on the card, and covers none of its cells" {
  tab = open_at("/?card=12", each(sizes))
  press(tab, "h h h h h h h t")
  stamp = tab.bounding_box(css(".stamp"))
  expect stamp.overlaps(tab.bounding_box(css(".target")))
  expect not stamp.overlaps(tab.bounding_box(css(".cells")))
}

test "on a phone, the card and the controls are in sight together, and a card can be won" {
  tab = open("/")
  tab.resize(390, 760)
  wait(200ms)
  expect not tab.overflows_horizontally(css("html"))
  toolbar = tab.bounding_box(css(".toolbar"))
  expect toolbar.y + toolbar.height < 760.0
  expect is_iron(color(tab, "#card", 300, 120))

  drag(tab, (300, 545), (300, 240))
  click_at(tab, 300, 240)
  tab.tap("Tap the paper")
  expect tab.is_visible("Matched")
}

fn expect_all_in_view(tab: BrowserTab, size: (Int, Int)) {
  expect not tab.overflows_horizontally(css("html"))
  parts = tab.bounding_boxes(
    css("h1, h2, .target, .bench, .gauge, #status, header button, .toolbar button, .notes button")
  )
  expect parts.size >= 17
  for index, part in parts {
    expect part.x >= 0.0 and part.x + part.width <= F64(size.0)
    expect part.y >= 0.0 and part.y + part.height <= F64(size.1)
    expect not parts[..index].any(other => other.overlaps(part))
  }
}

// The third message is the longest kind, since it has both a hint and a clue.
test "the whole game is in view without scrolling, from the first tap to the win" {
  size = each(sizes)
  tab = open_at("/?card=12", size)
  for keys in ["t", "h t", "ctrl+z h", "h h h h h h", "t"] {
    press(tab, keys)
    expect_all_in_view(tab, size)
  }

  expect tab.is_visible("Next card")
}

// One line of a score is about 15 pixels high.
fn expect_unbroken(tab: BrowserTab, selector: Str, phrases: List<Text>) {
  expect tab.texts(css("{selector} .phrase")) == phrases
  expect tab.bounding_boxes(css("{selector} .phrase")).all(box => box.height < 20.0)
}

test "on an upright phone, each number of a score is on the same line as its noun" {
  set_time_limit(120s)  // It plays the largest card three times.
  tab = open_at("/?card=12", (390, 800))
  press(tab, "h h h h h h h s t")
  expect tab.texts(css("#gap")) == ["13.3° off"]
  expect status(tab).starts_with("12 of 14 poles are right.")
  press(tab, "7 s t")
  expect tab.texts(css("#best")) == ["Best: 2 taps, 7 hints"]
  for score in ["#best", "#taps"] { expect_unbroken(tab, score, ["2 taps,", "7 hints"]) }
  expect_all_in_view(tab, (390, 800))

  tab.reload()
  press(tab, "h h h h h h h t")
  expect_unbroken(tab, "#best", ["1 tap,", "7 hints"])

  tab.reload()
  press(tab, "h h")
  tab.click("Cards 1/12")
  expect_unbroken(tab, ".thumbnail", ["1 tap,", "7 hints", "0 taps,", "2 hints"])
}

// The paper is 600 units across, and the twelfth card's cells, which are the smallest, are 76.8.
fn cell_width(tab: BrowserTab) -> F64 { tab.bounding_box(css(".bench")).width * 76.8 / 600.0 }

// These heights lie on both sides of each one at which the layout changes.
fn upright_phones() -> List<(Int, Int)> {
  heights = [640, 664, 667, 690, 719, 720, 750, 784, 844]
  [360, 375, 390].flat_map(width => heights.map(height => (width, height)))
}

type Miss = two_bars | three_hints | four_hints | longest(card: Int)

fn open_at_miss(which: Miss) -> BrowserTab {
  tab = open_at("/?card=12", sizes[0])
  match which {
    :two_bars => {
      tab.visit("/?card=2")
      press(tab, miss)
      expect figures(tab) == ["1 tap", "19.9° off"]
      expect status(tab) == "2 of 4 poles are right. {ring} {miss_clue}"
    }
    :three_hints => {
      press(tab, "h h h t")
      expect figures(tab) == ["1 tap, 3 hints", "25.6° off"]
      clue = "On the card, lines burst out of E3, so a pole belongs there."
      expect status(tab) == "6 of 14 poles are right. {ring} {clue}"
    }
    :four_hints => {
      press(tab, "h h h t h t")
      expect status(tab).starts_with("8 of 14 poles are right.")
    }
    :longest(card) => {
      best = `{"with_hints":{"9":{"taps":12,"hints":5},"12":{"taps":12,"hints":7}}}`
      tab.store(:local, "scores", best)
      tab.visit("/?card={card}")
      press(tab, "h h h h t ctrl+z h")
      expect tab.is_visible(css("#best"))
      expect status(tab).starts_with("Hint:") and status(tab).contains("poles are right")
    }
  }

  tab
}

// Cards 9 and 12 have the longest titles, a best score goes under them, and the horseshoe's hint
// makes the longest message.
test "a miss's whole message is in view at every size, and the cells and buttons stay large" {
  set_time_limit(120s)  // Each run paints the page at 30 sizes.
  tab = open_at_miss(each(Miss.two_bars, :three_hints, :four_hints, :longest(9), :longest(12)))
  for size in Set.of(sizes + upright_phones()) {
    tab.resize(size.0, size.1)
    expect_all_in_view(tab, size)
    expect cell_width(tab) >= 28.0
    buttons = tab.bounding_boxes(css(".toolbar button"))
    expect buttons.all(button => button.width >= 24.0 and button.height >= 44.0)
    expect not tab.overflows_horizontally(css(".toolbar button"))
  }
}
