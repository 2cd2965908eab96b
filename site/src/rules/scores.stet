// Which cards a player has matched, and in how few hints and taps.
import json { Json }
import ./card { CardId }
import ./course { lessons }

pub data Score { taps: Int, hints: Int = 0 }

fn Score.beats(self, other: Score) -> Bool {
  claim result == (@hints < other.hints or (@hints == other.hints and @taps < other.taps))

  (@hints, @taps) < (other.hints, other.taps)
}

// `fewest_taps` has only the wins without hints, as it did before there were any.
pub type Scores { fewest_taps: Map<Text, Int> = Map(), with_hints: Map<Text, HintedScore> = Map() }
pub Scores is Json

type HintedScore = Score where it.hints > 0

pub fn Scores.new() -> Scores { Scores {} }

pub fn Scores.best(self, id: CardId) -> Score? {
  if @fewest_taps.get(id.code()) is some(taps) { return Score { taps } }
  @with_hints.get(id.code())
}

pub fn Scores.record(edit self, id: CardId, score: Score) {
  require score.hints >= 0

  // A card keeps its best win, and no other card's score changes.
  claim @best(id) == if (old self).best(id) is some(was) and was.beats(score) { was } else { score }
  claim every other: CardId { other == id or @best(other) == (old self).best(other) }

  if @best(id) is some(best) and best.beats(score) { return }
  if score.hints == 0 {
    @fewest_taps[id.code()] = score.taps
  } else {
    @with_hints[id.code()] = score
  }
}

pub fn Scores.lessons_matched(self) -> Int { lesson_ids().count(id => @best(id) is not none) }

pub fn Scores.first_unmatched(self) -> CardId? { lesson_ids().first_where(id => @best(id) is none) }

fn lesson_ids() -> List<CardId> {
  List.filled_by(lessons.size, index => CardId.lesson(index + 1))
}
