// Hints, and what they cost.
import test_tabs
import ./player {
  blocks, chosen, figures, hold, is_dimmed, laid, letter_on_a1, marks, open, press, standing,
  status,
}
import ./second_card { bar, miss, missed_bars, racked }

with test_tabs

test "hints lead to a win, and any win without them is better" {
  tab = open("/?card=2")
  press(tab, "h")
  expect blocks(tab) == [bar("A1", "C1"), racked] and chosen(tab) == [bar("A1", "C1")]
  expect figures(tab) == ["0 taps, 1 hint", "No tap yet"]
  expect status(tab).starts_with("Hint: bar, north at A1, south at C1.")
  tab.click("Hint")
  expect blocks(tab) == [bar("A1", "C1"), bar("C3", "A3")]
  press(tab, "h")
  expect status(tab) == "Nothing to mend. Tap the paper."
  press(tab, "t h")
  expect figures(tab) == ["Best: 1 tap, 2 hints", "1 tap, 2 hints", "0.0° off"]
  expect tab.is_visible("Cards 1/12") and tab.is_disabled("Hint")
  expect standing(tab, 2) == ["Matched in 1 tap, 2 hints"]

  for (keys, score) in [("{miss} 2 s t", "2 taps"), ("h h t", "1 tap, 2 hints")] {
    tab.reload()
    press(tab, keys)
    expect figures(tab) == ["Best: 2 taps", score, "0.0° off"]
  }
}

test "a hint builds on a packing other than the one that the card was made from" {
  tab = open("/?card=2")
  press(tab, "1 r s down h")
  expect blocks(tab) == [bar("A3", "A1"), bar("C1", "C3")]

  tab.visit("/?card=7")
  press(tab, "1 r down right right right h")
  expect blocks(tab)
    == ["rod, north at D1, south at D4", "square, north at B2, south at A1", "zigzag, on the rack"]
  press(tab, "h t")
  expect blocks(tab)[2] == "zigzag, north at A4, south at C3" and tab.is_visible("Matched")
}

test "a hint stays counted through undo, emptying the tray and a reload" {
  tab = open("/?card=2")
  press(tab, "{miss} h")
  expect blocks(tab) == [bar("C1", "A1"), bar("A3", "C3")] and is_dimmed(tab)
  press(tab, "ctrl+z")
  expect blocks(tab) == missed_bars and not is_dimmed(tab)
  expect status(tab).starts_with("2 of 4 poles are right. The ring marks")
  press(tab, "t")
  expect figures(tab) == ["1 tap, 1 hint", "19.9° off"]
  tab.click("Empty the tray")
  tab.reload()
  expect figures(tab) == ["1 tap, 1 hint", "19.9° off"]
  expect standing(tab, 2) == ["In progress, 1 tap, 1 hint"]
}

test "an undone hint alone keeps a card in progress, and counts in its win" {
  tab = open("/?card=2")
  press(tab, "h ctrl+z")
  tab.visit("/?card=1")
  expect standing(tab, 2) == ["In progress, 0 taps, 1 hint"]
  tab.visit("/?card=2")
  press(tab, "1 down 2 down down s t")
  expect figures(tab)[0] == "Best: 1 tap, 1 hint"
}

test "a hint that brings back the last tap's tray keeps its clue" {
  tab = open("/?card=2")
  press(tab, "h t")
  clue = status(tab)
  press(tab, "ctrl+z h")
  expect status(tab) == "Hint: {bar("A1", "C1")}. {clue}"
}

test "a block in a hint's way goes to the rack, and one undo brings it back" {
  tab = open("/?card=5")
  (elbow, hook) = ("elbow, north at B3, south at C2", "hook, north at C1, south at A2")
  press(tab, "1 down 2 f r r down down h")
  expect blocks(tab) == ["domino, on the rack", elbow, hook]
  press(tab, "ctrl+z")
  expect blocks(tab) == ["domino, north at A1, south at B1", elbow, "hook, on the rack"]
  press(tab, "h h")
  expect blocks(tab) == ["domino, on the rack", "elbow, north at B2, south at C3", hook]
  expect figures(tab)[0] == "0 taps, 3 hints"
}

test "a hint follows a mark, unless a laid block says otherwise" {
  tab = open("/?card=2")
  for label in ["A1, no mark", "A1, marked north"] { tab.click(label) }
  expect letter_on_a1(tab, "#card-overlay") == "S" and letter_on_a1(tab, "#hand") == "S"
  expect standing(tab, 2) == ["In progress, 0 taps"]
  press(tab, "h")
  expect blocks(tab) == [bar("C1", "A1"), racked]
  press(tab, "shift+s")
  expect blocks(tab) == [bar("A1", "C1"), racked] and marks(tab) == ["A1, marked north"]
  press(tab, "ctrl+z")
  expect blocks(tab) == [bar("C1", "A1"), racked] and marks(tab) == ["A1, marked south"]
  tab.click("Empty the tray")
  tab.reload()
  expect marks(tab) == ["A1, marked south"]
  press(tab, "1 down h t")
  expect blocks(tab) == [bar("A1", "C1"), bar("C3", "A3")]
  expect figures(tab) == ["Best: 1 tap, 2 hints", "1 tap, 2 hints", "0.0° off"]
}

test "by keyboard alone, a mark and seven hints win the last card" {
  tab = open("/?card=12")
  press(tab, "tab tab tab tab right right right down down down down enter")
  expect marks(tab) == ["D5, marked north"]
  for _ in 0..7 {
    before = blocks(tab)
    press(tab, "h")
    after = blocks(tab)
    moved = before.filter(block => not after.has(block))
    expect moved.size == 1 and moved[0].ends_with("on the rack")
  }

  expect blocks(tab)[6] == "boot, north at D5, south at F4"
  press(tab, "t")
  expect figures(tab) == ["Best: 1 tap, 7 hints", "1 tap, 7 hints", "0.0° off"]
  tab.reload()
  expect marks(tab).is_empty() and figures(tab) == ["Best: 1 tap, 7 hints", "0 taps", "No tap yet"]
}

test "a long press gives one hint, on H or on the button" {
  tab = open("/?card=12")
  hold(tab, "h")
  expect figures(tab)[0] == "0 taps, 1 hint" and laid(tab) == ["tee, north at C1, south at B2"]
  expect status(tab).starts_with("Hint: tee, north at C1, south at B2.")
  hold(tab, "h")
  expect figures(tab)[0] == "0 taps, 2 hints"
  expect laid(tab) == ["square, north at D1, south at E2", "tee, north at C1, south at B2"]
  tab.focus("Hint")
  hold(tab, "enter")
  expect figures(tab)[0] == "0 taps, 3 hints"
}

test "no key that's held down costs more than one hint, wherever the focus is" {
  set_time_limit(120s)  // Each run presses keys 110 times.
  tab = open("/?card=12")
  tab.set_reduced_motion(true)
  focus = each("Hint", "Tap the paper", "A1, no mark")
  tab.focus(focus)
  var hints = 0
  for key in ["enter", "space", "h", "r", "f", "s", "1", "backspace", "escape", "h"] {
    hold(tab, key)
    if key == "h" or (focus == "Hint" and (key == "enter" or key == "space")) { hints += 1 }
    expect figures(tab)[0]
      == if hints == 0 { "0 taps" } else { "0 taps, {hints.with_noun("hint", "hints")}" }
  }
}
