// Playing in two tabs.
import random
import test_tabs { BrowserTab, css, wait }
import ./player {
  blocks, chosen, click_at, color, drag, figures, first_answer, is_iron, is_red, laid, marks, open,
  point_at, press, status,
}
import ./second_card { miss, missed_bars, missed_tab, parallel_bars, racked_bars }
import ./rules/card { Card }
import ./rules/game { Game }
import ./rules/moves { Move, make }
import ./rules/saved_game { SavedGame, resume }
import ./words { describe_mark, describe_piece, score_phrases }

with test_tabs

test "a key in an old tab acts on the newer game" {
  set_time_limit(120s)  // Two tabs paint their filings, several times over.
  (first, second) = (open("/?card=12"), open("/?card=12"))
  press(first, "h h h h t")
  four = laid(first)
  expect four.size == 4
  press(second, "t")
  for tab in [second, first] {
    expect laid(tab) == four and figures(tab) == ["1 tap, 4 hints", "26.8° off"]
    expect status(tab).starts_with("8 of 14 poles are right.")
  }

  first.reload()
  expect laid(first) == four and figures(first) == ["1 tap, 4 hints", "26.8° off"]
  expect status(first).starts_with("8 of 14 poles are right.")
  press(second, "h")
  expect figures(second)[0] == "1 tap, 5 hints"
  expect status(second).starts_with("Hint: zigzag, north at B4, south at A2.")
  first.reload()
  expect laid(first).size == 5 and laid(first) == laid(second)
  expect figures(first)[0] == "1 tap, 5 hints"
}

test "an old tab that was holding a block takes up the newer game, with nothing to undo" {
  first = open("/?card=2")
  press(first, "1 down 2 down up")
  second = open("/?card=2")
  expect blocks(first) == [missed_bars[0], "bar, held above the tray"]
  press(second, "2 down down t")
  key = each("1", "escape")
  press(first, key)
  expect blocks(first) == missed_bars and figures(first) == ["1 tap", "19.9° off"]
  expect chosen(first) == missed_bars[..if key == "1" { 1 } else { 0 }]
  expect first.is_disabled("Undo")
  second.reload()
  expect blocks(second) == missed_bars and figures(second) == ["1 tap", "19.9° off"]
}

test "after a win in one tab, the other starts afresh, and the winner goes on showing it" {
  set_time_limit(120s)  // Two tabs paint their filings, several times over.
  (first, second) = (open("/?card=2"), open("/?card=2"))
  press(first, miss)
  press(second, "2 s t")
  expect figures(second) == ["Best: 2 taps", "2 taps", "0.0° off"]
  press(first, "t")
  expect blocks(first) == racked_bars and figures(first) == ["Best: 2 taps", "0 taps", "No field"]
  press(first, "1 down")
  expect second.is_visible("Matched") and figures(second) == ["Best: 2 taps", "2 taps", "0.0° off"]

  // Playing on after a win isn't saved.
  press(second, "1 s t")
  expect second.is_visible("Matched")
  first.reload()
  expect blocks(first) == [missed_bars[0], racked_bars[1]]
}

test "another tab's save replaces the moves that this one couldn't save" {
  (first, second) = (open("/?card=4"), open("/?card=4"))
  press(first, "1 down")
  first.set_storage_full(true)
  press(first, "down t")
  expect laid(first) == ["domino, north at A2, south at B2"]
  expect figures(first) == ["1 tap", "34.0° off"]
  expect laid(second) == ["domino, north at A1, south at B1"] and figures(second)[0] == "0 taps"
  first.set_storage_full(false)
  press(second, "1 right")
  expect laid(first) == ["domino, north at B1, south at C1"]
  expect figures(first) == ["0 taps", "No tap yet"] and first.is_disabled("Undo")
}

test "opening a card, choosing a block or playing another card disturbs no other tab" {
  set_time_limit(120s)  // It keeps three tabs painted.
  first = open("/?card=2")
  press(first, "1 down 2 down up")
  second = open("/?card=2")
  press(second, "2 1 escape 1")
  press(open("/?card=1"), first_answer)
  press(first, "s")
  expect blocks(first)[1] == "bar, held above the tray" and first.is_enabled("Undo")

  // Nor does choosing a block when that sends a held one to the rack.
  press(second, "2")
  press(first, "1")
  expect chosen(second) == [racked_bars[1]]
}

test "with two tabs on one card, a mark or a hint is a move, unless there's nothing to mend" {
  (first, second) = (open("/?card=2"), open("/?card=2"))
  press(first, "h")
  press(second, "h")
  second.click("B2, no mark")
  press(first, "h")
  expect status(first) == "Nothing to mend. Tap the paper." and second.is_enabled("Undo")
  first.reload()
  expect marks(first) == ["B2, marked north"] and figures(first)[0] == "0 taps, 2 hints"
}

test "tabs on different cards each keep their own game, and a dealt card its best score" {
  set_time_limit(120s)  // Two tabs paint their filings, several times over.
  first = open("/?card=small-1")
  expect figures(first) == ["0 taps", "No tap yet"]
  press(first, "4 f down 3 r s down")
  half_done = blocks(first)
  expect half_done[2..] == ["elbow, north at C2, south at D1", "tee, north at C1, south at B2"]
  second = missed_tab()
  first.reload()
  second.reload()
  expect blocks(first) == half_done and figures(first) == ["0 taps", "No tap yet"]
  expect blocks(second) == missed_bars and figures(second) == ["1 tap", "19.9° off"]

  press(first, "1 r s down 2 down t")
  expect figures(first) == ["Best: 1 tap", "1 tap", "0.0° off"]
  first.reload()
  second.reload()
  expect figures(first) == ["Best: 1 tap", "0 taps", "No tap yet"] and blocks(second) == missed_bars
}

test "wins in two tabs are both kept" {
  (first, second) = (open("/?card=1"), open("/?card=2"))
  press(second, "1 down 2 down down s")
  press(first, first_answer)
  press(second, "t")
  expect first.is_visible("Cards 2/12") and second.is_visible("Cards 2/12")
}

// The tap is all that changes here.
test "another tab's tap brings its filings and its ring" {
  (first, second) = (open("/?card=2"), open("/?card=2"))
  press(first, parallel_bars)
  wait(1s)
  expect not is_iron(color(second, "#filings", 180, 360))
  press(first, "t")
  wait(400ms)
  expect is_iron(color(second, "#filings", 180, 360))
  expect is_red(color(second, "#hand", 210, 240))
    and is_red(color(second, "#card-overlay", 390, 240))
}

// A move of each kind that a key makes on the second card, and a mark on B2.
const page_moves: List<Move> = [
  :select(0), :select(1), :let_go, :nudge(0, 1), :nudge(0, -1), :twist(:turn), :twist(:swap_poles),
  :take_out, :reverse_all, :empty, :undo, :tap, :hint, :mark(4),
]

fn make_on_page(tab: BrowserTab, move: Move) {
  match move {
    :select(index) => press(tab, "{index + 1}")
    :let_go => press(tab, "escape")
    :nudge(0, 1) => press(tab, "down")
    :nudge(0, -1) => press(tab, "up")
    :twist(:turn) => press(tab, "r")
    :twist(:swap_poles) => press(tab, "s")
    :take_out => press(tab, "backspace")
    :reverse_all => press(tab, "shift+s")
    :empty => press(tab, "shift+backspace")
    :undo => press(tab, "ctrl+z")
    :tap => press(tab, "t")
    :hint => press(tab, "h")
    :mark(4) => tab.click(css("#cell-1-1"))
    else => panic("that isn't one of page_moves")
  }
}

// The page ignores these two keys when they would only disturb the rack.
fn is_ignored(move: Move, game: Game) -> Bool {
  game.tray.laid().is_empty()
    and (move == :empty or (move == :reverse_all and game.marks.is_empty()))
}

fn expect_shown(tab: BrowserTab, game: Game) {
  described = game.tray.pieces.map(piece => describe_piece(piece))
  expect blocks(tab) == described
  expect chosen(tab) == if game.selected is some(index) { [described[index]] } else { [] }
  expect marks(tab) == game.marks.map((cell, pole) => describe_mark(cell, pole))
  expect tab.texts(css("#taps")) == [score_phrases(game.score()).join(" ")]
  expect tab.is_enabled("Undo") == game.can_undo() and tab.is_visible("Matched") == game.is_won
}

// The model has a game for each tab, and no storage. A move that changes what a reload would bring
// back reloads the other tab's game, unless that's showing a win.
test "two tabs that take turns play one game between them" {
  set_time_limit(240s)  // It reads both tabs after each of 80 moves.
  var rng = random.new(each(0..3))
  tabs = [open("/?card=2"), open("/?card=2")]
  for tab in tabs { tab.set_reduced_motion(true) }
  card = Card(:lesson(2))
  var games = [Game(card), Game(card)], saved: SavedGame? = none, mine = 0
  for _ in 0..80 {
    if rng.below(3) == 0 { mine = 1 - mine }
    (other, move) = (1 - mine, page_moves[rng.below(page_moves.size)])
    make_on_page(tabs[mine], move)

    was = copy games[mine]
    if not is_ignored(move, was) { make(edit games[mine], move) }
    now = if games[mine].is_won { none } else { some(SavedGame(games[mine])) }
    if not was.is_won and now != SavedGame(was) {
      saved = now
      if not games[other].is_won { games[other] = resume(card, saved) }
    }

    for index, tab in tabs { expect_shown(tab, games[index]) }
    if rng.below(20) == 0 {
      tabs[mine].reload()
      games[mine] = resume(card, saved)
    }
  }
}

type Input = move(Move) | button(Text) | press_bar | press_paper | drag_bar

fn give(tab: BrowserTab, input: Input) {
  match input {
    :move(move) => make_on_page(tab, move)
    :button(label) => if tab.is_enabled(label) { tab.click(label) }
    :press_bar => click_at(tab, 300, 360)
    :press_paper => click_at(tab, 50, 400)
    :drag_bar => drag(tab, (300, 360), (300, 240))
  }
}

// A tab that's frozen, or just slow, hasn't yet been told of the other's save.
test "any key or press acts as it would after a reload, even if the tab hasn't heard of the change" {
  set_time_limit(240s)  // It reloads the page for each of 24 inputs.
  tab = open("/?card=2")
  tab.set_reduced_motion(true)
  press(tab, "{miss} h ctrl+z")
  tab.click("A1, no mark")
  newer = tab.stored(:local, "game/2")
  buttons = ["Turn", "Flip over", "Swap poles", "Undo", "Empty the tray", "Hint", "Tap the paper"]
  for input in page_moves.map(move => Input.move(move))
      + buttons.map(label => Input.button(label))
      + [Input.press_bar, :press_paper, :drag_bar] {
    tab.store(:local, "game/2", newer)
    tab.reload()
    give(tab, input)
    expected = (tab.screen(), tab.stored(:local, "game/2"))

    press(tab, "shift+backspace 1 down 2 down up")
    tab.store(:local, "game/2", newer, is_heard: false)
    give(tab, input)
    expect (tab.screen(), tab.stored(:local, "game/2")) == expected
  }
}

test "a drag that another tab's move overtakes drops nothing" {
  tab = missed_tab()
  newer = tab.stored(:local, "game/2")
  press(tab, "shift+backspace")
  point_at(tab, 245, 545)
  tab.pointer_down()
  point_at(tab, 300, 240)
  tab.store(:local, "game/2", newer, is_heard: each(true, false))
  tab.pointer_up()
  expect blocks(tab) == missed_bars and chosen(tab).is_empty()
  expect status(tab).starts_with("2 of 4 poles are right.")
}

test "a win that the tab hasn't heard of shows as the best score at the next key" {
  tab = missed_tab()
  tab.store(:local, "game/2", none, is_heard: false)
  tab.store(:local, "scores", `{"fewest_taps":{"2":2}}`, is_heard: false)
  press(tab, "t")
  expect blocks(tab) == racked_bars and figures(tab) == ["Best: 2 taps", "0 taps", "No field"]
}
