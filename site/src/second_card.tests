// Most page tests play the second card. It has two bars, which have to point opposite ways.
import test_tabs { BrowserTab }
import ./player { open, press }

// These keys lay the bars on the right cells, but pointing the same way.
pub const parallel_bars = "1 down 2 down down"
pub const miss = "{parallel_bars} t"
pub const miss_clue = "On the card, A1 and A3 attract. Yours are alike, and repel."

// What the list of blocks says.
pub fn bar(north: Str, south: Str) -> Text { "bar, north at {north}, south at {south}" }
pub const racked = "bar, on the rack"
pub const missed_bars: List<Text> = [bar("A1", "C1"), bar("A3", "C3")]
pub const racked_bars: List<Text> = [racked, racked]

pub fn missed_tab() -> BrowserTab {
  tab = open("/?card=2")
  press(tab, miss)
  tab
}
