// A small picture of one of the course's cards.
import ../picture/filings { settle, sprinkle }
import ../picture/paper { card_color, draw_filings, draw_paper }
import ../picture/pen { Pen }
import ../rules/card { Card, LessonNumber }
import ./canvases { Canvas }

const pixels = 480
const filing_count = 4000

pub view Miniature(lesson: LessonNumber) {
  fn paint(pen: Pen) {
    grains = sprinkle(lesson, count: filing_count)
    draw_paper(pen, card_color)
    draw_filings(pen, settle(grains, Card(:lesson(lesson)).answer), coarseness: 2.0)
  }

  // Each lesson is painted in a frame of its own, so that a dialog full of them opens at once.
  <Canvas
    id="miniature-{lesson}"
    class="miniature"
    pixels={pixels}
    shows={lesson}
    frames_to_wait={lesson}
    on.paint={paint(value)}
  />
}
