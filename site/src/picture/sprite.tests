import ../rules/card { Card }

test "a turned block starts out looking as it did, and is at rest within a second" {
  var tray = Card(:lesson(1)).starting_tray()
  var sprite = Sprite(tray, 0, none)
  expect tray.lay(0, Block(:bar).shifted(0, 1).turned())
  goal = Sprite(tray, 0, none)
  sprite.follow(goal, 0.0)
  expect sprite.spin == -pi / 2.0
  for _ in 0..60 { sprite.follow(goal, 1.0 / 60.0) }
  expect sprite == goal
}
