fn tray_with_bar() -> Tray {
  var tray = Tray(3, 2, [Block(:bar), Block(:domino)])
  _ = tray.lay(0, Block(:bar))
  tray
}

test "a block can lie beside another, but not on it" {
  var tray = tray_with_bar()
  expect not tray.lay(1, Block(:domino).turned())
  expect tray == tray_with_bar()
  expect tray.lay(1, Block(:domino).shifted(0, 1))
}

test "a block can't hang over any edge" {
  var tray = Tray(3, 2, [Block(:domino)])
  (right, down) = each((-1, 0), (2, 0), (0, -1), (0, 2))
  expect not tray.lay(0, Block(:domino).shifted(right, down))
}

test "a block isn't in its own way" {
  var tray = tray_with_bar()
  expect tray.lay(0, Block(:bar).reversed())
}

test "a block that's lifted out frees its cells" {
  var tray = tray_with_bar()
  if each(true, false) { tray.hold(0, Block(:bar)) } else { tray.put_on_rack(0, Block(:bar)) }
  expect tray.lay(1, Block(:domino))
}
