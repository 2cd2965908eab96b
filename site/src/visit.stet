// Going from card to card. A visit begins whenever a card is put on the table, and the page's
// address says which card it is.
import browser
import router
import ./play
import ./rules/card { CardId, TraySize }
import ./rules/course { lessons }

const deals_per_size = 100_000

// The table is drawn afresh for each visit, so it loses its focus and whatever was gliding.
pub var number = 0

fn begin(id: CardId) {
  play.load(id)
  @number += 1
}

task follow_address {
  restart on router.url

  id = play.card_in_address()
  if id != play.game.card.id { begin(id) }
  if router.query("card") != id.code() { router.replace("?card={id.code()}") }
}

// Back can wake a page that the browser had frozen, and its card may have been played since.
task follow_waking {
  loop {
    showing = await window.next_pageshow()
    if showing.persisted { begin(play.game.card.id) }
  }
}

// The card that's already on the table is only started again if it has been won.
pub fn open(id: CardId) {
  if id != play.game.card.id {
    router.push("?card={id.code()}")
  } else if play.game.is_won {
    begin(id)
  }
}

pub fn open_next() {
  open(match play.game.card.id {
    :lesson(lesson) if lesson < lessons.size => :lesson(lesson + 1)
    :lesson(_) => new_deal(:large)
    :dealt(size, _) => new_deal(size)
  })
}

pub fn new_deal(size: TraySize) -> CardId { :dealt(size, u32(Random.below(deals_per_size))) }
