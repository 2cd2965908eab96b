// The dialog that explains the game.
import icons { Icon }
import widgets/dialog
import widgets/shortcuts
import ../commands { listed_shortcuts }
import ../rules/pattern { margin_degrees }
import ./miniature { Miniature }

pub view Help(on.close) {
  <dialog.Dialog class="help" aria-label="How to play" on.close={on.close()}>
    <header>
      <h2>"How to play"</h2>
      <button class="ghost icon" aria-label="Close" on.click={on.close()}>
        <Icon name={icons.x}/>
      </button>
    </header>
    <p>
      "Fit the magnets into the tray so that the filings above them fall as they do on the card. "
      "Drag a block to move it. Press it to choose it, and again to turn it. "
      "Then tap the paper outside the tray's cells, or use the button or T. "
      "A press on an empty cell does nothing."
    </p>
    <div class="examples">
      <figure>
        <Miniature lesson={1}/>
        <figcaption>
          <strong>"Unlike poles attract. "</strong>"Lines run from one burst into the other."
        </figcaption>
      </figure>
      <figure>
        <Miniature lesson={3}/>
        <figcaption>
          <strong>"Like poles repel. "</strong>"Between the middle two, lines swerve apart."
        </figcaption>
      </figure>
    </div>
    <p>
      "Any packing wins if its filings lie within {margin_degrees}° of the card's, averaged over "
      "the tray. Filings have no arrows, so reversing every pole gives the same answer. "
      "After a miss, a ring shows where the two patterns differ most."
    </p>
    <p>
      <strong>"Right poles. "</strong>
      "A miss also says how many of the card's bursts have the right kind of pole on them, reading "
      "the card whichever way round suits more of yours. "
      "Trust that count over the degrees, which can rise when you add a correct block."
    </p>
    <p>
      <strong>"Hints. "</strong>
      "Hint, or H, lays one block of a solution, and sends any in its way to the rack. "
      "It keeps as many of your blocks as it can, and then follows your pencil marks. "
      "A hint counts even if you undo it. Your best win has the fewest hints, and then the fewest taps."
    </p>
    <p>
      <strong>"Pencil marks. "</strong>
      "Press a cell of the card to mark it N, again for S, and again to clear it. "
      "Marks cost nothing and are never judged."
    </p>
    <details>
      <summary>"Keys"</summary>
      <p>"Choose a block by its number on the rack, and move it with the arrows."</p>
      <p>"To mark a cell, Tab to the card, reach it with the arrows, and press Enter or Space."</p>
      <shortcuts.Sheet commands={listed_shortcuts()}/>
    </details>
  </dialog.Dialog>
}
