// How the workbench answers a move: with sounds, and by shaking the filings.
import ./commands { Effects }
import ./sound

// The filings shake whenever this goes up. It does at every tap, even one that isn't counted.
pub var shakes = 0

pub fn give(effects: Effects) {
  if effects.changed_laid_blocks { sound.clack() }
  if effects.tapped {
    @shakes += 1
    sound.knock()
  }

  if effects.just_won { sound.chime() }
}
