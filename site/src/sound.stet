// The sounds of the workbench.
import browser
import storage

const rustle_seconds = 0.8
const rustle_ticks = 40
const chime_notes = [523.25, 659.25, 783.99, 1046.5]

live saved_muting = storage.slot("muted", false)
pub live is_muted = @saved_muting.value

// A browser allows sound only after a click or a key press, so this is made for the first one.
var audio: AudioContext? = none

pub fn toggle() { @saved_muting.set(not @is_muted) }

fn speaker() -> AudioContext? {
  if @is_muted { return none }
  if @audio is none and window.supports("AudioContext") { @audio = AudioContext() }
  @audio
}

// A block meeting the tray.
pub fn clack() {
  tone(340.0, 0.14, 0.06)
  tone(1250.0, 0.04, 0.03)
}

// A finger on the paper, and then the filings sliding.
pub fn knock() {
  tone(120.0, 0.3, 0.12)
  for tick in 0..rustle_ticks {
    progress = F64(tick) / F64(rustle_ticks)
    pitch = F64(3000 + Random.below(5000))
    tone(pitch, 0.02 * (1.1 - progress), 0.015, delay: rustle_seconds * progress * progress)
  }
}

pub fn chime() {
  for index, note in chime_notes {
    tone(note, 0.1, 1.2, delay: rustle_seconds + 0.09 * F64(index))
  }
}

fn tone(frequency: F64, loudness: F64, seconds: F64, delay: F64 = 0.0) {
  context = speaker() else return
  start = context.current_time + delay
  wave = OscillatorNode(context, frequency: frequency, type: :triangle)
  volume = GainNode(context)
  volume.gain.set_value_at_time(loudness, start)
  volume.gain.exponential_ramp_to_value_at_time(0.0005, start + seconds)
  wave.connect(volume)
  volume.connect(context.destination)
  wave.start(start)
  wave.stop(start + seconds)
}
