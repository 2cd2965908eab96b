// Helpers with which the page tests play. Positions are in the drawings' own units.
//
// A run of a test has 30 seconds, and most take a few. One that takes about ten or more asks for
// longer with `set_time_limit`, so that it passes on a slower machine too.
import test_tabs { BrowserTab, TestColor, css, open_blank_tab, wait }

// These keys win the first card in one tap.
pub const first_answer = "1 r down right t"

// Every miss says this, between its count of right poles and its clue.
pub const ring = "The ring marks the biggest difference."

pub fn open(address: Str) -> BrowserTab {
  tab = open_blank_tab()
  tab.set_frame_rate(20)
  tab.visit(address)
  wait(200ms)
  tab
}

fn scale(tab: BrowserTab, selector: Str) -> F64 { tab.bounding_box(css(selector)).width / 600.0 }

pub fn color(tab: BrowserTab, canvas: Str, x: Int, y: Int) -> TestColor {
  tab.color_at(css(canvas), F64(x) * scale(tab, canvas), F64(y) * scale(tab, canvas))
}

pub fn is_iron(color: TestColor) -> Bool { color.a > 200 and color.r < 60 }
pub fn is_red(color: TestColor) -> Bool { color.r > color.b + 80 and color.r > color.g + 80 }
pub fn is_blue(color: TestColor) -> Bool { color.b > color.r + 80 }

// Presses each of some keys, which have spaces between them.
pub fn press(tab: BrowserTab, keys: Str) {
  for key in keys.words() { tab.press(key) }
}

// Holds a key down through ten repeats, and lets it go.
pub fn hold(tab: BrowserTab, key: Str) {
  tab.key_down(key)
  for _ in 0..10 { tab.key_repeat(key) }
  tab.key_up(key)
}

pub fn blocks(tab: BrowserTab) -> List<Text> { tab.texts(css("#blocks li")) }

pub fn laid(tab: BrowserTab) -> List<Text> { blocks(tab).filter(block => block.contains("north")) }

pub fn chosen(tab: BrowserTab) -> List<Text> { tab.texts(css("#blocks [aria-pressed=true]")) }

pub fn status(tab: BrowserTab) -> Text { tab.texts(css("#status"))[0] }

pub fn figures(tab: BrowserTab) -> List<Text> { tab.texts(css("#best, #taps, #gap")) }

pub fn is_dimmed(tab: BrowserTab) -> Bool { tab.count(css(".gauge.stale")) == 1 }

pub fn marks(tab: BrowserTab) -> List<Text> { tab.texts(css(".cells button", showing: "marked")) }

// Reads the mark that's drawn on the second card's A1, by how many strokes cross its middle.
pub fn letter_on_a1(tab: BrowserTab, canvas: Str) -> Text {
  wait(200ms)
  inked = List.filled_by(36, step => {
    seen = color(tab, canvas, 200 + step, 83)
    seen.a == 255 and seen.r < 170
  })

  match List.filled_by(35, step => inked[step] and not inked[step + 1]).count(ends => ends) {
    0 => ""
    1 => "S"
    3 => "N"
    else => "?"
  }
}

// What the list of cards says of one lesson.
pub fn standing(tab: BrowserTab, lesson: Int) -> List<Text> {
  tab.click(css("header button", showing: "Cards"))
  lines = tab.texts(css(".thumbnail:nth-child({lesson}) small"))
  tab.click("Close")
  lines
}

pub fn point_at(tab: BrowserTab, x: Int, y: Int) {
  tab.point_at(css(".bench"), F64(x) * scale(tab, ".bench"), F64(y) * scale(tab, ".bench"))
}

pub fn click_at(tab: BrowserTab, x: Int, y: Int) { drag(tab, (x, y), (x, y)) }

pub fn drag(tab: BrowserTab, from: (Int, Int), to: (Int, Int)) {
  point_at(tab, from.0, from.1)
  tab.pointer_down()
  point_at(tab, to.0, to.1)
  tab.pointer_up()
}
