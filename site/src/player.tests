// Helpers with which the page tests play. Positions are in the drawings' own units.
import test_tabs { BrowserTab, TestColor, css, open_blank_tab, wait }

pub fn open(address: Str) -> BrowserTab {
  tab = open_blank_tab()
  tab.set_frame_rate(20)
  tab.visit(address)
  wait(200ms)
  tab
}

fn scale(tab: BrowserTab, selector: Str) -> F64 { tab.bounding_box(css(selector)).width / 600.0 }

pub fn color(tab: BrowserTab, canvas: Str, x: Int, y: Int) -> TestColor {
  tab.color_at(css(canvas), F64(x) * scale(tab, canvas), F64(y) * scale(tab, canvas))
}

pub fn is_iron(color: TestColor) -> Bool { color.a > 200 and color.r < 60 }
pub fn is_north(color: TestColor) -> Bool { color.r > color.b + 80 and color.r > color.g + 80 }
pub fn is_south(color: TestColor) -> Bool { color.b > color.r + 80 }

// Presses each of some keys, which have spaces between them.
pub fn press(tab: BrowserTab, keys: Str) {
  for key in keys.words() { tab.press(key) }
}

pub fn blocks(tab: BrowserTab) -> List<Text> { tab.texts(css("#blocks li")) }
