import icons { Icon }
import widgets/shortcuts
import widgets/tooltips
import ./commands { shortcuts_for }
import ./play
import ./views/notes { Notes }
import ./views/target { Target }
import ./views/toolbar { BlockList, Toolbar }
import ./views/workbench { Workbench }

view Page() {
  var listener = shortcuts.Listener()

  fn press_key(event: KeyEvent) {
    if @listener.press(event, shortcuts_for(play.game)) is some(command) { play.run(command) }
  }

  <div class="desk" on.keydown={press_key(event)}>
    <header>
      <h1><Icon name={icons.magnet}/>"Match the Iron Filings"</h1>
    </header>
    <Table key={play.game.card.id.code()}/>
    <tooltips.Tooltips/>
  </div>
}

// This starts afresh for each card, and so do the drawings in it.
view Table() {
  <main>
    <section class="card-side">
      <h2>{play.game.card.title}</h2>
      <Target/>
    </section>
    <section class="bench-side">
      <h2>"Your paper " <small id="taps">{play.game.taps.with_noun("tap", "taps")}</small></h2>
      <Workbench/>
      <BlockList/>
      <Toolbar/>
    </section>
    <Notes/>
  </main>
}
