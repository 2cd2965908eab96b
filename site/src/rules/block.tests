fn picture(block: Block) -> Text {
  home = block.moved_to(Cell { x: 0, y: 0 })
  var rows = List.filled(home.height(), List.filled(home.width(), "."))
  for cell in home.cells { rows[cell.y][cell.x] = "#" }
  rows[home.north.y][home.north.x] = "N"
  rows[home.south.y][home.south.x] = "S"
  rows.map(row => row.join("")).join("/")
}

expect Cell { x: 1, y: 2 }.label() == "B3"

expect picture(Block(:hook).turned()) == ".N/.#/S#"
expect picture(Block(:hook).flipped()) == "##N/S.."
expect picture(Block(:hook).reversed()) == "S##/..N"
expect Set.of(Block(:hook).poses().map(picture)).size == 8
expect Set.of(Block(:hook).poses_either_way_round().map(picture)).size == 16
expect Block(:hook).reversed().with_north_on(Cell { x: 3, y: 3 }).south.label() == "B3"

test "a new block looks like its shape's picture" {
  shape = each(Shape.all)
  expect picture(Block(shape)) == shape.picture
}

test "a bar turns about its middle cell" {
  expect Block(:bar).shifted(0, 1).turned().cells.map(cell => cell.label()) == ["B1", "B2", "B3"]
}

test "four turns or two flips bring a block back" (shape: Shape, right: i8, down: i8) {
  block = Block(shape).shifted(right, down)
  expect block.turned().turned().turned().turned() == block
  expect block.flipped().flipped() == block
}
