// A small picture of one of the course's cards.
import ../picture/filings { settle, sprinkle }
import ../picture/paper { card_color, draw_filings, draw_paper }
import ../picture/pen { fresh_pen }
import ../rules/card { Card, LessonNumber }
import ./canvases

const pixels = 480
const filing_count = 4000

pub view Miniature(lesson: LessonNumber) {
  task paint {
    restart on canvases.restorations

    // Each lesson is painted in a frame of its own, so that a dialog full of them opens at once.
    for _ in 0..lesson { _ = await Window.next_frame() }
    grains = sprinkle(lesson, count: filing_count)
    pen = fresh_pen("miniature-{lesson}", pixels)
    draw_paper(pen, card_color)
    draw_filings(pen, settle(grains, Card(:lesson(lesson)).answer), coarseness: 2.0)
  }

  <canvas class="miniature" id="miniature-{lesson}"></canvas>
}
