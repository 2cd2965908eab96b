// The buttons under the workbench.
import icons { Icon }
import ../commands { Command, applies }
import ../controls
import ../play
import ../words { describe_piece }

pub view Toolbar() {
  <div class="toolbar">
    <Tool command={:twist(:turn)} label="Turn" letter="R">
      <Icon name={icons.rotate_cw}/>"Turn"
    </Tool>
    <Tool command={:twist(:flip)} label="Flip over" letter="F">
      <Icon name={icons.flip_vertical_2}/>"Flip"
    </Tool>
    <Tool command={:twist(:swap_poles)} label="Swap poles" letter="S">
      <Icon name={icons.arrow_left_right}/>"Swap poles"
    </Tool>
    <Tool command={:undo} label="Undo"><Icon name={icons.undo_2}/></Tool>
    <Tool command={:empty_tray} label="Empty the tray"><Icon name={icons.eraser}/></Tool>
    <Tool command={:hint} label="Hint" letter="H"><Icon name={icons.lightbulb}/>"Hint"</Tool>
    <button
      class.primary={not play.game.is_won}
      data-tip="Settle the filings"
      data-tip-keys="T"
      on.click={controls.handle(:button(:tap))}
    >
      <Icon name={icons.pointer}/>"Tap the paper"
    </button>
  </div>
}

view Tool(command: Command, label: Str, letter: Str? = none, children: view()) {
  <button
    aria-label={label}
    data-tip={label}
    data-tip-keys={letter}
    disabled={not applies(command, play.game)}
    on.click={controls.handle(:button(command))}
  >
    children()
  </button>
}

// This gives a screen reader what the canvas shows. The number keys do the same job, so Tab skips
// it.
pub view BlockList() {
  <ol class="sr-only" id="blocks" aria-label="Blocks" aria-live="polite">
    for index, piece in play.game.tray.pieces key index {
      <li>
        <button
          tabindex="-1"
          aria-pressed={play.game.selected == index}
          on.click={controls.handle(:button(:choose(index)))}
        >
          {describe_piece(piece)}
        </button>
      </li>
    }
  </ol>
}
