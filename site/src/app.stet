import icons { Icon }
import widgets/tooltips
import ./controls
import ./play
import ./rules/course { lessons }
import ./sound
import ./views/deck { Deck }
import ./views/help { Help }
import ./views/notes { Notes }
import ./views/score_text { ScoreText }
import ./views/target { Target }
import ./views/toolbar { BlockList, Toolbar }
import ./views/workbench { Workbench }
import ./visit
import ./words { describe_card }

view Page() {
  var is_choosing = false
  var is_reading_help = false

  <div class="desk" on.keydown={controls.handle(:key(event))}>
    <header>
      <h1><Icon name={icons.magnet}/>"Match the Iron Filings"</h1>
      <button class="ghost" on.click={@is_choosing = true}>
        <Icon name={icons.layout_grid}/>"Cards {play.scores.lessons_matched()}/{lessons.size}"
      </button>
      <SoundButton/>
      <button
        class="ghost icon"
        aria-label="Help"
        data-tip="How to play"
        on.click={@is_reading_help = true}
      >
        <Icon name={icons.circle_question_mark}/>
      </button>
    </header>
    <Table key={visit.number}/>
    if @is_choosing { <Deck on.close={@is_choosing = false}/> }
    if @is_reading_help { <Help on.close={@is_reading_help = false}/> }
    <tooltips.Tooltips/>
  </div>
}

view SoundButton() {
  label = if sound.is_muted { "Turn sound on" } else { "Turn sound off" }

  <button class="ghost icon" aria-label={label} data-tip={label} on.click={sound.toggle()}>
    <Icon name={if sound.is_muted { icons.volume_x } else { icons.volume_2 }}/>
  </button>
}

// This starts afresh for each visit to a card, and so do the drawings in it.
view Table() {
  <main>
    <section class="card-side">
      <h2>
        "{play.game.card.title} "
        if play.scores.best(play.game.card.id) is some(best) {
          <small id="best">"Best: "<ScoreText score={best}/></small>
          " "
        }
        <small>{describe_card(play.game.card.id)}</small>
      </h2>
      <Target/>
    </section>
    <section class="bench-side">
      <h2>"Your paper " <small id="taps"><ScoreText score={play.game.score()}/></small></h2>
      <Workbench/>
      <BlockList/>
      <Toolbar/>
    </section>
    <Notes/>
  </main>
}
