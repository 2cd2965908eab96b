// The dialog in which to choose a card.
import icons { Icon }
import widgets/dialog
import ../play
import ../rules/card { Card, CardId, LessonNumber, TraySize }
import ../rules/course { lessons }
import ./miniature { Miniature }

pub view Deck(on.close) {
  fn choose(id: CardId) {
    play.open(id)
    on.close()
  }

  <dialog.Dialog class="deck" aria-label="Cards" on.close={on.close()}>
    <header>
      <h2>"Choose a card"</h2>
      <button class="ghost icon" aria-label="Close" on.click={on.close()}>
        <Icon name={icons.x}/>
      </button>
    </header>
    <div class="thumbnails">
      for number in 1..=lessons.size {
        <Thumbnail number={number} on.choose={choose(:lesson(number))}/>
      }
    </div>
    <div class="row">
      <strong>"Or deal a new one"</strong>
      for size in TraySize.all {
        <button aria-label="Deal a {size.name} card" on.click={choose(play.new_deal(size))}>
          <Icon name={icons.shuffle}/>"{size.columns} × {size.rows}"
        </button>
      }
    </div>
  </dialog.Dialog>
}

view Thumbnail(number: LessonNumber, on.choose) {
  title = lessons[number - 1].title

  <button
    class="plain thumbnail"
    aria-current={play.game.card.id == :lesson(number)}
    on.click={on.choose()}
  >
    <Miniature lesson={number}/>
    <span>"{number}. {title}"</span>
    if play.scores.best(:lesson(number)) is some(taps) {
      <small class="matched">"Matched in {taps.with_noun("tap", "taps")}"</small>
    } else {
      <small>"Not matched yet"</small>
    }
  </button>
}
