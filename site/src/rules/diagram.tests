test "a diagram gives each block's shape and poles" {
  tray = parse("a# a# aN ..\naS .. bS bN") else panic("it wasn't read")
  expect (tray.columns, tray.rows) == (4, 2)
  summaries = tray.pieces.map(piece => {
    "{piece.block.shape.name} {piece.block.north.label()} {piece.block.south.label()}"
  })

  expect summaries == ["hook C1 A2", "domino D2 C2"]
}

expect parse("aN aS a#") is none
