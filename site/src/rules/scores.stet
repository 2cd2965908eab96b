// Which cards a player has matched, and in how few taps.
import json { Json }
import ./card { CardId }
import ./course { lessons }

pub type Scores { fewest_taps: Map<Text, Int> = Map() }
pub Scores is Json

pub fn Scores.new() -> Scores { Scores {} }

pub fn Scores.best(self, id: CardId) -> Int? { @fewest_taps.get(id.code()) }

pub fn Scores.record(edit self, id: CardId, taps: Int) {
  // A card keeps its fewest taps, and no other card's score changes.
  claim @best(id) == min(taps, (old self).best(id) else taps)
  claim every other: CardId { other == id or @best(other) == (old self).best(other) }

  @fewest_taps[id.code()] = min(taps, @best(id) else taps)
}

pub fn Scores.lessons_matched(self) -> Int { lesson_ids().count(id => @best(id) is not none) }

pub fn Scores.first_unmatched(self) -> CardId? { lesson_ids().first_where(id => @best(id) is none) }

fn lesson_ids() -> List<CardId> {
  List.filled_by(lessons.size, index => CardId.lesson(index + 1))
}
