test "a dealt packing fills its tray with blocks of different shapes" (seed: u32) {
  (columns, rows) = each((4, 3), (5, 4), (6, 4))
  tray = random_packing(columns, rows, seed) else panic("nothing was dealt")
  expect tray.pieces.all(piece => piece.place == :in_tray)
  expect tray.pieces.sum(piece => piece.block.cells.size) == columns * rows
  expect Set.of(tray.pieces.map(piece => piece.block.shape)).size == tray.pieces.size
}

expect random_packing(5, 4, 7) == random_packing(5, 4, 7)
expect random_packing(5, 4, 7) != random_packing(5, 4, 8)
expect random_packing(1, 1, 7) is none
