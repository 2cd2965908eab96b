// Choosing a card, by the list, by Next card or by its address, and the best scores.
import test_tabs { css, wait }
import ./player { blocks, color, figures, first_answer, is_iron, open, press }
import ./second_card { miss }

with test_tabs

const title = css(".card-side h2")

test "a win leads on to the next card, and is remembered" {
  tab = open("/")
  expect not tab.is_visible("Next card")
  press(tab, "1 r down t 1 right t")
  tab.click("Next card")
  expect tab.texts(title) == ["Arches Card 2 of 12"] and tab.texts(css("#taps")) == ["0 taps"]
  wait(200ms)
  expect is_iron(color(tab, "#card", 180, 120)) and is_iron(color(tab, "#card", 420, 360))
  tab.back()
  expect tab.texts(title) == ["One bar Best: 2 taps Card 1 of 12"]

  tab.visit("/")
  expect tab.texts(title) == ["Arches Card 2 of 12"]
  tab.click("Cards 1/12")
  expect tab.texts(css(".thumbnail small"))[..2] == ["Matched in 2 taps", "Not matched yet"]
}

test "the last lesson leads on to a large deal, and a deal to another of its size" {
  (card, keys, size) = each(("12", "h h h h h h h t", "large"), ("small-1", "h h h h t", "small"))
  tab = open("/?card={card}")
  press(tab, keys)
  tab.click("Next card")
  expect tab.address().starts_with("/?card={size}-")
  expect tab.is_visible("A {size} card") and figures(tab) == ["0 taps", "No tap yet"]
}

test "a won card can be played again for a better score" {
  tab = open("/")
  press(tab, "1 r down t 1 right t")
  tab.click("Cards 1/12")
  tab.click(css(".thumbnail", showing: "One bar"))
  expect blocks(tab) == ["bar, on the rack"]
  press(tab, first_answer)
  expect tab.texts(css("#best")) == ["Best: 1 tap"]
  tab.click("Cards 1/12")
  expect tab.texts(css(".thumbnail small"))[0] == "Matched in 1 tap"
}

test "a score that was saved earlier shows beside its card's title, dealt or not" {
  tab = open("/?card=small-2")
  tab.store(:local, "scores", `{"fewest_taps":{"2":3,"small-1":1}}`)
  expect tab.texts(title) == ["Deal 2 A small card"]
  tab.visit("/?card=small-1")
  expect tab.texts(title) == ["Deal 1 Best: 1 tap A small card"]
  tab.visit("/?card=2")
  expect tab.texts(title) == ["Arches Best: 3 taps Card 2 of 12"]
}

test "looking through the cards doesn't disturb a game" {
  tab = open("/")
  press(tab, "1 down")
  tab.click("Cards 0/12")
  press(tab, "r backspace")
  tab.click(css(".thumbnail", showing: "One bar"))
  expect blocks(tab) == ["bar, north at A1, south at C1"]
}

test "the list follows another tab's progress, and shows it beside a best score" {
  set_time_limit(120s)  // It paints two tabs and the list of cards.
  (list, other) = (open("/?card=2"), open("/?card=1"))
  list.click("Cards 0/12")
  standing = css(".thumbnail:first-child small")
  press(other, "1 r down")
  expect list.texts(standing) == ["In progress, 0 taps"]
  press(other, "backspace")
  expect list.texts(standing) == ["Not matched yet"]
  press(other, "down right t")
  expect list.texts(standing) == ["Matched in 1 tap"]
  other.reload()
  press(other, "1 down t")
  expect list.texts(standing) == ["Matched in 1 tap", "In progress, 1 tap"]
}

test "the list goes on showing a card's progress when Back takes it off the table" {
  tab = open("/?card=1")
  tab.click("Cards 0/12")
  tab.click(css(".thumbnail", showing: "Arches"))
  press(tab, miss)
  tab.click("Cards 0/12")
  tab.back()
  expect tab.texts(title) == ["One bar Card 1 of 12"]
  expect tab.texts(css(".thumbnail small"))[..2] == ["Not matched yet", "In progress, 1 tap"]
}

test "the card on the table is listed as in progress, even if it can't be saved" {
  tab = open("/")
  tab.set_storage_full(true)
  press(tab, "1 down")
  tab.click("Cards 0/12")
  expect tab.texts(css(".thumbnail small"))[..2] == ["In progress, 0 taps", "Not matched yet"]
}

test "a dealt card's address gives a friend the same blocks" {
  tab = open("/")
  tab.click("Cards 0/12")
  tab.click("Deal a large card")
  expect tab.address().starts_with("/?card=large-") and blocks(tab).size >= 6
  expect blocks(open(tab.address())) == blocks(tab)
}

test "an address loses its leading zeros, and the largest deal opens" {
  tab = open("/?card=007")
  expect tab.texts(title) == ["Elbow room Card 7 of 12"] and tab.address() == "/?card=7"
  tab.visit("/?card=medium-0042")
  expect tab.texts(title) == ["Deal 42 A medium card"] and tab.address() == "/?card=medium-42"
  tab.visit("/?card=large-4294967295")
  expect tab.address() == "/?card=large-4294967295"
  shapes = ["domino", "elbow", "hook", "horseshoe", "boot", "corner"]
  expect blocks(tab) == shapes.map(shape => "{shape}, on the rack")
}

test "a bad address and damaged scores give the first card" {
  tab = open("/?card=3")
  tab.store(:local, "scores", "[nonsense")
  tab.visit("/?card=99")
  expect tab.texts(title) == ["One bar Card 1 of 12"] and tab.address() == "/?card=1"
}

test "matching the last of the course's cards is announced" {
  tab = open("/")
  others = List.filled_by(11, index => `"` + "{index + 2}" + `":1`).join(",")
  tab.store(:local, "scores", `{"fewest_taps":{` + others + `}}`)
  expect not tab.has_text(css(".notes"), "the whole course")
  press(tab, first_answer)
  expect tab.is_visible("Cards 12/12") and tab.has_text(css(".notes"), "the whole course")
}
