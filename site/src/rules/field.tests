import ./block { Block }
import ./fixtures { packed }

expect Force { x: 5, y: 5 }.slant() == 45
expect Force { x: -5, y: -5 }.slant() == 45
expect Force { x: 5, y: -5 }.slant() == 135
expect Force { x: -1000, y: 1 }.slant() == 0
expect Force { x: 0, y: 0 }.slant() is none

// A domino's poles are at (400, 400) and (1200, 400), and each of its lines is a circle through
// both.
test "filings lie along the circle through a domino's poles" {
  tray = packed(2, 2, [Block(:domino)])
  expect slant_at(tray, Point { x: 800, y: 0 }) == 0
  expect slant_at(tray, Point { x: 800 + 240, y: 400 - 320 }) == 37
  expect slant_at(tray, Point { x: 800 - 320, y: 400 - 240 }) == 127
}

test "lines cross between unlike poles, and turn aside between like ones" {
  lower = Block(:bar).shifted(0, 1)
  between = Point { x: 400, y: 800 }
  expect slant_at(packed(3, 2, [Block(:bar), lower.reversed()]), between) == 90
  expect slant_at(packed(3, 2, [Block(:bar), lower]), between) == 0
}

test "a block on the rack or in the hand makes no field" {
  var tray = Tray(3, 2, [Block(:bar), Block(:domino)])
  tray.hold(1, Block(:domino))
  expect slant_at(tray, Point { x: 100, y: 100 }) is none
}
