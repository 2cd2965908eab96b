import icons { Icon }
import ./play
import ./views/target { Target }
import ./views/workbench { Workbench }

view Page() {
  <div class="desk">
    <header>
      <h1><Icon name={icons.magnet}/>"Match the Iron Filings"</h1>
    </header>
    <Table key={play.game.card.id.code()}/>
  </div>
}

// This starts afresh for each card, and so do the drawings in it.
view Table() {
  <main>
    <section class="card-side">
      <h2>{play.game.card.title}</h2>
      <Target/>
    </section>
    <section class="bench-side">
      <h2>"Your paper"</h2>
      <Workbench/>
    </section>
    <section class="notes">
      <p>{play.game.card.tip}</p>
    </section>
  </main>
}
