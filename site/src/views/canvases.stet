// A browser that restarts its graphics wipes every canvas. So each task that paints one restarts on
// `restorations`.
import browser

pub var restorations = 0

task count_restorations {
  // The event doesn't bubble.
  document.on_contextrestored(_ => @restorations += 1, capture: true)
}
