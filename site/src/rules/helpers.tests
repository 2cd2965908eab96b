import ./block { Block }
import ./tray { Tray }

pub fn packed(columns: Int, rows: Int, blocks: [Block]) -> Tray {
  Tray.packed(columns, rows, blocks) else panic("the blocks don't fit")
}
