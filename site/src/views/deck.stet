// The dialog in which to choose a card.
import icons { Icon }
import storage
import widgets/dialog
import ../play
import ../rules/card { CardId, LessonNumber, TraySize }
import ../rules/course { lessons }
import ../rules/scores { Score }
import ../shelf
import ../visit
import ./miniature { Miniature }
import ./score_text { ScoreText }

pub view Deck(on.close) {
  fn choose(id: CardId) {
    visit.open(id)
    on.close()
  }

  <dialog.Dialog class="deck" aria-label="Cards" on.close={on.close()}>
    <header>
      <h2>"Choose a card"</h2>
      <button class="ghost icon" aria-label="Close" on.click={on.close()}>
        <Icon name={icons.x}/>
      </button>
    </header>
    <div class="thumbnails">
      for number in 1..=lessons.size {
        <Thumbnail number={number} on.choose={choose(:lesson(number))}/>
      }
    </div>
    <div class="row">
      <strong>"Or deal a new one"</strong>
      for size in TraySize.all {
        <button aria-label="Deal a {size.name} card" on.click={choose(visit.new_deal(size))}>
          <Icon name={icons.shuffle}/>"{size.columns} × {size.rows}"
        </button>
      }
    </div>
  </dialog.Dialog>
}

view Thumbnail(number: LessonNumber, on.choose) {
  (id, title) = (CardId.lesson(number), lessons[number - 1].title)

  <button class="plain thumbnail" aria-current={play.game.card.id == id} on.click={on.choose()}>
    <Miniature lesson={number}/>
    <span>"{number}. {title}"</span>
    // The game on the table counts even if the browser couldn't save it.
    if play.game.card.id == id and not play.game.is_won {
      <Standing id={id} score_so_far={play.game.score_so_far()}/>
    } else {
      <ShelvedStanding id={id}/>
    }
  </button>
}

view ShelvedStanding(id: CardId) {
  var entry = shelf.Entry(id)
  live other_tabs = storage.watch(shelf.key_for(id), on.outside_change: @entry = shelf.Entry(id))

  <Standing id={id} score_so_far={@entry.score_so_far()}/>
}

view Standing(id: CardId, score_so_far: Score?) {
  if play.scores.best(id) is some(score) {
    <small class="matched">"Matched in "<ScoreText score={score}/></small>
  } else if score_so_far is none {
    <small>"Not matched yet"</small>
  }

  if score_so_far is some(score) {
    <small class="in-progress">"In progress, "<ScoreText score={score}/></small>
  }
}
