// How filings jump and swing from one pattern to the next, when the paper is tapped.
import math { pi, tau }
import ./filings { Filing, Grain, shortest_swing }
import ./sheet { Vector, sheet_height, sheet_width }

pub const shiver_seconds = 1.3

const settling_seconds = 0.9
const ripple_speed = 1100.0
const longest_hop = 9.0
const middle = Vector { x: sheet_width / 2.0, y: sheet_height / 2.0 }

// The filings at some time after a tap, which spreads outward from the middle of the sheet.
pub fn shiver(grains: [Grain], before: [Filing], after: [Filing], seconds: F64) -> List<Filing> {
  List.filled_by(grains.size, i => {
    delay = (grains[i].spot - middle).length() / ripple_speed
    on_the_way(grains[i], before[i], after[i], (seconds - delay) / settling_seconds)
  })
}

fn on_the_way(grain: Grain, from: Filing, to: Filing, progress: F64) -> Filing {
  if progress <= 0.0 { return from }
  if progress >= 1.0 { return to }
  eased = 1.0 - (1.0 - progress).powi(3)
  unrest = (eased * pi).sin()
  heading = grain.quirk * tau + progress * 5.0
  hop = Vector { x: heading.cos(), y: heading.sin() } * (longest_hop * unrest)
  Filing {
    spot: from.spot + (to.spot - from.spot) * eased + hop,
    angle: from.angle + shortest_swing(from.angle, to.angle) * eased + grain.stray * unrest,
    length: from.length + (to.length - from.length) * eased,
    strength: from.strength + (to.strength - from.strength) * eased,
  }
}
