// The target cards, and the names by which a link or a saved score refers to one.
import ./block { Block }
import ./course { lessons }
import ./deal
import ./diagram
import ./tray { Tray }

pub table TraySize | columns: Int | rows: Int {
  small            | 4            | 3
  medium           | 5            | 4
  large            | 6            | 4
}

pub type LessonNumber = Int where 1 <= it <= lessons.size

pub type CardId = lesson(LessonNumber) | dealt(size: TraySize, seed: u32)

// Such as "3" or "medium-4711".
pub fn CardId.code(self) -> Text {
  match self {
    :lesson(number) => "{number}"
    :dealt(size, seed) => "{size.name}-{seed}"
  }
}

pub fn CardId.parse(code: Str) -> CardId? {
  (size, some(seed)) = code.cut('-') else return :lesson(try LessonNumber.of(try code.to_int()))
  :dealt(try TraySize.from_name(size), try u32.of(try seed.to_int()))
}

pub proof fn a_code_reads_back(id: CardId) { claim CardId.parse(id.code()) == id }

// `answer` is the packing that the card's pattern was made from. Others may match it too.
pub data Card { id: CardId, title: Text, tip: Text, answer: Tray }

pub fn Card.new(id: CardId) -> Card {
  match id {
    :lesson(number) => {
      lesson = lessons[number - 1]
      answer = diagram.parse(lesson.diagram) else panic("a lesson's diagram is wrong")
      Card { id, title: lesson.title, tip: lesson.tip, answer }
    }
    :dealt(size, seed) => Card {
      id,
      title: "Deal {seed}",
      tip: "These blocks fill the whole tray. Send this page's address to a friend, and they'll get the same card.",
      answer: deal.random_packing(size.columns, size.rows, seed)
        else panic("every size of tray can be filled"),
    }
  }
}

// The card's blocks on the rack, in an order and in poses that give nothing away.
pub fn Card.starting_tray(self) -> Tray {
  claim result.columns == @answer.columns and result.rows == @answer.rows
  claim every piece in result.pieces { piece.place == :on_rack }
  claim is_permutation(
    result.pieces.map(piece => piece.block.shape),
    @answer.pieces.map(piece => piece.block.shape),
  )

  shapes = @answer.pieces.map(piece => piece.block.shape).sorted_by(shape => Int(shape))
  tray = Tray(@answer.columns, @answer.rows, shapes.map(shape => Block(shape)))
  prove tray.pieces.map(piece => piece.block.shape) == shapes
  tray
}
