// A score, with each number kept on the same line as its noun.
import ../rules/scores { Score }
import ../words { score_phrases }

pub view ScoreText(score: Score) {
  for index, phrase in score_phrases(score) key index {
    if index > 0 { " " }
    <span class="phrase">{phrase}</span>
  }
}
