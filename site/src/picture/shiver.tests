import ../rules/card { Card }
import ./filings { settle, sprinkle }

test "a shiver starts at the old pattern, and ends exactly on the new one" {
  grains = sprinkle(1)
  before = settle(grains, Card(:lesson(1)).answer)
  after = settle(grains, Card(:lesson(2)).answer)
  expect shiver(grains, before, after, 0.0) == before
  expect shiver(grains, before, after, shiver_seconds) == after
}
