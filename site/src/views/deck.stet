// The dialog in which to choose a card.
import icons { Icon }
import widgets/dialog
import ../picture/filings { settle, sprinkle }
import ../picture/paper { card_color, draw_filings, draw_paper }
import ../picture/pen { fresh_pen }
import ../play
import ../rules/card { Card, CardId, LessonNumber, TraySize }
import ../rules/course { lessons }

const thumbnail_pixels = 300
const thumbnail_filings = 3000

pub view Deck(on.close) {
  fn choose(id: CardId) {
    play.open(id)
    on.close()
  }

  <dialog.Dialog class="deck" aria-label="Cards" on.close={on.close()}>
    <header>
      <h2>"Choose a card"</h2>
      <button class="ghost icon" aria-label="Close" on.click={on.close()}><Icon name={icons.x}/></button>
    </header>
    <div class="thumbnails">
      for number in 1..=lessons.size {
        <Thumbnail number={number} on.choose={choose(:lesson(number))}/>
      }
    </div>
    <div class="row">
      <strong>"Or deal a new one"</strong>
      for size in TraySize.all {
        <button aria-label="Deal a {size.name} card" on.click={choose(play.new_deal(size))}>
          <Icon name={icons.shuffle}/>"{size.columns} × {size.rows}"
        </button>
      }
    </div>
  </dialog.Dialog>
}

view Thumbnail(number: LessonNumber, on.choose) {
  task paint {
    // One is painted in each frame, so that the dialog opens at once.
    for _ in 0..number { _ = await Window.next_frame() }
    grains = sprinkle(number, count: thumbnail_filings)
    pen = fresh_pen("thumbnail-{number}", thumbnail_pixels)
    draw_paper(pen, card_color)
    draw_filings(pen, settle(grains, Card(:lesson(number)).answer), coarseness: 2.2)
  }

  title = lessons[number - 1].title
  <button class="plain thumbnail" aria-current={play.game.card.id == :lesson(number)} on.click={on.choose()}>
    <canvas id="thumbnail-{number}"></canvas>
    <span>"{number}. {title}"</span>
    if play.scores.best(:lesson(number)) is some(taps) {
      <small class="matched">"Matched in {taps.with_noun("tap", "taps")}"</small>
    } else {
      <small>"Not matched yet"</small>
    }
  </button>
}
