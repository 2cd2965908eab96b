import ./pattern { judge }

test "a card's code reads back" (id: CardId) { expect CardId.parse(id.code()) == id }

test "a code that names no card is refused" {
  expect CardId.parse(each("", "0", "13", "-1", "huge-5", "small-", "small--5", "small-4294967296"))
    is none
}

// The margin would be too generous if it let either of these mistakes through.
fn is_strict(card: Card) -> Bool {
  for index, piece in card.answer.pieces {
    var attempt = copy card.answer
    attempt.put_on_rack(index, piece.block)
    if judge(card.answer, attempt) is :matched(_) { return false }
    _ = attempt.lay(index, piece.block.reversed())
    if attempt.pieces.size > 1 and judge(card.answer, attempt) is :matched(_) { return false }
  }

  true
}

test "no lesson is won with a block left out, or with just one of several reversed" {
  expect is_strict(Card(:lesson(each(1..=lessons.size))))
}

test "nor are the first dealt cards" {
  expect is_strict(Card(:dealt(each(TraySize.all), u32(each(0..10)))))
}

// That tap isn't counted, so it would save a score of no taps.
test "no card is won by tapping an empty tray" (id: CardId) {
  card = Card(id)
  expect judge(card.answer, card.starting_tray()) is :missed(_, _)
}

test "a card starts with its blocks on the rack, smallest first" {
  tray = Card(:lesson(6)).starting_tray()
  expect tray == Tray(4, 3, [Block(:bar), Block(:tee), Block(:horseshoe)])
}

// Links to dealt cards would break if the dealing changed.
test "a link to a dealt card keeps its meaning" {
  shapes = Card(:dealt(:medium, 0)).answer.pieces.map(piece => piece.block.shape)
  expect shapes == [:horseshoe, :boot, :elbow, :zigzag, :bar]
}

// The poles make the card's pattern, so they have to stay where they are too.
fn dealt_poles(size: TraySize) -> Text {
  blocks = Card(:dealt(size, 4711)).answer.laid()
  blocks.map(block => "{block.shape.name} {block.north.label()} {block.south.label()}").join(", ")
}

test dealt_poles {
  :small  => "domino A2 A1, corner D3 B1, boot C2 A3"
  :medium => "domino A2 A1, zigzag C3 B1, elbow D2 C1, hook D3 E1, square A3 B4, bar C4 E4"
  :large  => "domino A2 A1, zigzag C3 B1, boot E2 C1, corner D3 F1, square B4 A3, rod F4 C4"
}
