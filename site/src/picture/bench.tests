import ../rules/card { Card }
import ../rules/course { lessons }

test "every lesson's blocks fit on the rack, and each is picked up where it's drawn" {
  tray = Card(:lesson(each(1..=lessons.size))).starting_tray()
  expect slot_edges(tray, 0).0 > 0.0 and slot_edges(tray, tray.pieces.size - 1).1 < sheet_width
  for index in 0..tray.pieces.size {
    expect piece_at(tray, rack_station(tray, index).center) == index
  }
}

test "a press in a horseshoe's gap takes the block that lies there" {
  tray = Card(:lesson(6)).answer
  expect piece_at(tray, Grid(tray).spot(Vector { x: 1.5, y: 1.5 })) == 1
  expect piece_at(tray, Grid(tray).spot(Vector { x: -0.1, y: 1.5 })) is none
}

// The first card's cells are 120 across, and the middle of B2 is at (300, 240).
fn bar_lands(x: F64, y: F64) -> Text? {
  spot = Vector { x, y }
  landing(Card(:lesson(1)).starting_tray(), Carried { index: 0, center: spot, held_at: spot })
    .map(block => block.corner().label())
}

expect bar_lands(300.0, 299.0) == "A2"
expect bar_lands(300.0, 301.0) == "A3"
expect bar_lands(590.0, 10.0) == "A1"
expect bar_lands(300.0, 500.0) is none
