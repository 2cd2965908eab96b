// What the page has to say: the card's tip, how close the last tap came, and what to do next.
import icons { Icon }
import ../controls
import ../play
import ../rules/pattern { margin_degrees }
import ../visit
import ../words { degrees, report }

pub view Notes() {
  <section class="notes" class.won={play.game.verdict() is some(:matched(_))}>
    <Gauge/>
    <p id="status" role="status">{report(play.game, play.outcome)}</p>
    if play.game.is_won { <Onward/> } else { <p class="tip">{play.game.card.tip}</p> }
  </section>
}

// How far along the gauge a gap is, as a percentage. The square root gives small gaps more room.
fn along_gauge(tenths: Int) -> F64 { (100.0 * (F64(tenths) / 900.0).sqrt()).round_to(1) }

view Gauge() {
  live tenths = play.game.reading()?.tenths()

  <div class="gauge" class.stale={play.game.verdict() is none}>
    <strong id="gap">
      if @tenths is some(tenths) {
        "{degrees(tenths)} off"
      } else if play.game.settled is none {
        "No tap yet"
      } else {
        "No field"
      }
    </strong>
    <div class="track" aria-hidden="true">
      <div class="margin" style.width="{along_gauge(margin_degrees * 10)}%"></div>
      if @tenths is some(tenths) {
        <div class="needle" style.left="{along_gauge(tenths)}%"></div>
      }
    </div>
    <span>"Within {margin_degrees}° on average wins"</span>
  </div>
}

view Onward() {
  fn reverse_and_tap() {
    controls.handle(:button(:reverse_every_pole))
    controls.handle(:button(:tap))
  }

  if play.game.card.id is :lesson(_) and play.scores.first_unmatched() is none {
    <p class="tip">"You've matched the whole course. There are always new cards to deal."</p>
  }

  <div class="row">
    <button class="primary" on.click={visit.open_next()}>
      "Next card"<Icon name={icons.arrow_right}/>
    </button>
    <button on.click={reverse_and_tap()}>
      <Icon name={icons.arrow_left_right}/>"Reverse every pole"
    </button>
  </div>
}
