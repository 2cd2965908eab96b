// Which cards a player has matched, and in how few taps.
import json { Json }
import ./card { CardId }
import ./course { lessons }

pub type Scores { fewest_taps: Map<Text, Int> = Map() }
pub Scores is Json

pub fn Scores.new() -> Scores { Scores {} }

pub fn Scores.best(self, id: CardId) -> Int? { @fewest_taps.get(id.code()) }

pub fn Scores.record(edit self, id: CardId, taps: Int) {
  @fewest_taps[id.code()] = min(taps, @best(id) else taps)
}

pub fn Scores.lessons_matched(self) -> Int { lesson_ids().count(id => @best(id) is not none) }

pub fn Scores.first_unmatched(self) -> CardId? { lesson_ids().first_where(id => @best(id) is none) }

fn lesson_ids() -> List<CardId> {
  List.filled_by(lessons.size, index => CardId.lesson(index + 1))
}
