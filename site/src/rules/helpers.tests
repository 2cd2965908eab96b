import ./block { Block }
import ./tray { Tray }

pub fn packed(columns: Int, rows: Int, blocks: [Block]) -> Tray {
  var tray = Tray(columns, rows, blocks)
  for index, block in blocks {
    if not tray.lay(index, block) { panic("the blocks don't fit") }
  }

  tray
}
