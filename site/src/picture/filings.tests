import ../rules/card { Card }
import ../rules/field { slant_at }

test "reversing every pole leaves each filing exactly where it was" {
  tray = Card(:lesson(each(1, 3, 12))).answer
  expect settle(sprinkle(1), tray.reversed()) == settle(sprinkle(1), tray)
}

test "wherever the field is strong, filings lie within ten degrees of the pattern that's judged" {
  tray = Card(:lesson(each(1, 3, 12))).answer
  gripped = settle(sprinkle(1), tray).filter(filing => filing.strength > 0.5)
  expect gripped.size > 2000
  for filing in gripped {
    slant = slant_at(tray, Grid(tray).point_at(filing.spot)) else panic("there's a field here")
    expect shortest_swing(filing.angle, F64(slant).to_radians()).abs().to_degrees() < 10.0
  }
}

test "no filing leaves the sheet" {
  for filing in settle(sprinkle(1), Card(:lesson(each(1, 3, 12))).answer) {
    expect 0.0 < filing.spot.x < sheet_width and 0.0 < filing.spot.y < sheet_height
  }
}

test "over an empty tray, filings stay as they fell" {
  grains = sprinkle(1)
  for index, filing in settle(grains, Card(:lesson(1)).starting_tray()) {
    expect filing.spot == grains[index].spot and filing.angle == grains[index].angle
  }
}
