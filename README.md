# Match the Iron Filings

This is a puzzle in a web page. A card shows the swirls that iron filings made over some hidden
magnets. You fit the same magnets into a tray, tap the paper above it, and watch 12,000 filings
settle. If they fall as they did on the card, you win.

A course of twelve cards teaches you to read the lines, and you can deal new cards in three sizes.
The page's address names its card, so you can send one to a friend.

These words are used below.

- A *block* is a magnet, with a north and a south pole. It's on the rack, *laid* in the tray, or
  *held* above the tray where it doesn't fit.
- A *burst* is a spot where the lines of filings spray out, because a pole lies under it.
- The *figure* says how many degrees your filings were from the card's at the last tap.
- After a miss, a *ring* circles the region that differs most, and a *clue* in the message names the
  poles to blame.
- The tray is *unchanged* if it looks just as it did at the last tap, or would with every pole
  reversed, whatever moves came between. The figure is *current* for as long as that's so.
- A *mark* is an N or an S that you pencil on a cell, as a note to yourself.

## Run it, and win a first card

It's written in Stet, whose pages are experimental. It has only been tried in Chromium.

    stet run --watch    # serves the page at http://127.0.0.1:8080
    stet prove          # proves the claims
    stet test           # runs the tests, which need Chromium
    stet test --scripts # also runs test/graphics.py, which needs Python
    stet release        # writes the site to site/dist

Open http://127.0.0.1:8080/?card=1 in a browser that hasn't played before. The card has two bursts,
at B1 and B3, and there's one bar on the rack.

1. Press `1` to choose the bar, the down arrow to lay it along the top row, and `T` to tap. The page
   says "1 tap" and "42.9° off", and then "0 of 2 poles are right. The ring marks the biggest
   difference. On the card, lines burst out of B1, so a pole belongs there."
2. Press `1` again, `R` to turn the bar upright, and `T`. The page says "Best: 2 taps" and "The
   filings match! You found the very packing that the card was made from."
3. Click **Reverse every pole**. North is now at B3, and the filings still match.

## The rules that always hold

1. Blocks take whole cells of the tray, and never share one.
2. Filings have no arrows, so reversing every pole is the same answer.
3. Any packing wins if its filings lie within 3° of the card's on average. That's measured at 16
   points in each cell, and along a border just outside the tray. Only the pattern counts, and not
   which blocks made it.
4. Leaving an unwon card and coming back changes neither where its laid blocks lie, nor its marks,
   nor its counts, nor whether the next tap is counted.
5. Whatever the browser has stored, a card has just its own blocks, and they keep rule 1.
6. No press on a cell of the tray costs a tap.
7. From any tray and any marks, hints alone reach a tray that wins, in no more hints than the card
   has blocks. None of them moves a block that an earlier one in that run laid.
8. Every hint that lays a block counts toward that game's score, even if you undo it, empty the
   tray, or leave and come back. If the saved game is lost, its hints go with it.
9. The count of right poles is about the blocks that are in the tray now, and is shown only while
   their figure is current.
10. A miss never says that all the poles are right.
11. A tab never saves an older game over a newer one. So long as the browser can save, playing a
    card in two tabs by turns loses no laid block, mark, tap or hint.
12. One press never costs more than one hint, however long it's held, whether it's H or a key on the
    button. The other keys repeat.
13. No mark hides the letter on either pole of a block that's held or dragged.

## How it plays

| To | Pointer | Keys |
|-|-|-|
| Choose a block | Press it | Its number on the rack |
| Move it | Drag it | The arrows |
| Turn it | Press it again, or **Turn** | R |
| Flip it over | **Flip** | F |
| Swap its poles | **Swap poles** | S |
| Take it out | Drag it off the paper | Backspace |
| Settle the filings | Press the paper outside the tray's cells, or **Tap the paper** | T |
| Take a hint | **Hint** | H |
| Pencil a mark | Press a cell of the card | Tab to the card, the arrows, then Enter or Space |

The page's help lists the other keys.

### Moving blocks

- A press counts where it goes down, even if it slips a little. On an empty cell it does nothing,
  and the chosen block stays chosen.
- A drag is one move, however the block is turned on the way. A block that's dropped where it
  doesn't fit goes back as it was.
- A block that doesn't fit after a turn or a flip shuffles to the nearest opening that overlaps
  where it was. If there's none, or the arrows move it to where it doesn't fit, it's held askew.
  Swapping poles never moves a block.
- A held block takes no cell and makes no field. It goes to the rack if you choose another or tap,
  and undo brings it back to the hand. If it hangs over a wall, it's drawn far enough in to show the
  lettered discs on both its poles. A press takes it wherever it's drawn.
- Undo goes back through the earlier trays and marks one step at a time, up to a thousand steps.

### Taps and scores

The field is a simple, flat one. Each pole's pull falls off as one over the distance, and the rest
of a block's metal has no effect.

- A tap is counted unless the tray is empty or unchanged, or the card has been won.
- A tap on an empty tray shows "No field", with no needle or ring. A figure that's no longer current
  is dimmed, and its ring is dashed.
- The figure can get worse when you add a correct block, so a miss also says something like "8 of 14
  poles are right.", just before it speaks of the ring. The second number counts all the card's
  bursts. The first counts the poles of laid blocks that lie on a burst of their own kind, whichever
  block carries them. No card says which bursts are north, so the whole tray is counted as it lies
  and with every pole reversed, and the larger count is shown.
- Your best win of each card, dealt or not, is remembered and shown beside its title. The best has
  the fewest hints, and then the fewest taps. A win with hints counts as matched.
- A score is written as "2 taps, 1 hint", and each number stays on the same line as its noun.

### Hints

A hint lays one block of a *solution*, which is any packing of all the card's blocks with exactly
the card's poles, or all of them reversed. A solution *keeps* a laid block if it has one of the same
shape, cells and poles.

- It takes the solutions that keep the most laid blocks, and of those, the ones that agree with the
  most marks. Of their blocks that the tray lacks, it lays the one whose north comes first in
  reading order, and then whose south does.
- It uses a block of that shape that the solution doesn't keep: a laid one if it can, and then the
  lowest number. That block ends up chosen. Any other that's in its way, or held, goes to the rack.
  One undo takes all of that back.
- The message names the block and its poles until your next action. A hint isn't a tap, so it
  settles no filings and wins nothing.
- If the card is won, or a tap would already win it, a hint changes nothing and isn't counted.

### Marks

- Pressing a cell of the card marks it N, then S, and then clears it. Each change is a step of undo.
- A mark shows in its cell's corner on both the card and the paper, where it's drawn over a laid
  block. Marks cost nothing, are never judged, and leave the figure current.
- Reversing every pole reverses the marks in the same step, even with an empty tray. Emptying the
  tray leaves them.
- While the keyboard's focus is on the card, the arrows go from cell to cell. A block's number gives
  them back to that block. Marking with the pointer leaves the focus where it was.

### Saved games

Each card, dealt or not, keeps its own game in the browser after every move, mark, hint or tap.
Besides what rule 4 promises, it comes back with the last tap's filings, figure, ring and clue. A
block that was held is on the rack, nothing is chosen, and there's nothing to undo.

- A card is in progress if it has a laid block, a mark, a hint or a counted tap, and the list of the
  course's cards says so. Emptying the tray keeps the counts.
- A win ends the saved game, and the moves that follow it aren't saved. The card next opens afresh.
- It also opens afresh if its saved game is damaged, isn't a legal tray of its blocks, or has a
  negative count or a mark outside the tray. Best scores are kept apart from the games.
- Games and scores from before there were hints load with no hints or marks.
- If the browser can't save, play goes on, and your moves stand while you stay on the card. They're
  saved with the next move that can be. Until then, the card would come back as it was last saved.
- When another tab changes the card's saved game, this one takes it up as a reload would, at the
  latest before your next key or press acts. That calls off a drag, and replaces any moves that this
  tab couldn't save. Opening a card, choosing a block or playing a different card disturbs no tab.
- If the other tab won, this one starts the card afresh and shows the best score. A tab that's
  showing its own win goes on showing it.

### The screen

On a phone as small as 360 by 640, the card, the paper, the rack, the buttons, the figure and a
miss's whole message are in view together, and the paper's cells are at least 28 pixels wide. On a
short one, the buttons go beside the paper. The stamp on a matched card covers no cell.

If the browser restarts its graphics, every picture comes back by itself, as it was.

### Limits

- A press on bare paper or on the tray's wall taps, and may cost a tap. That includes a second click
  where a held block overhung the tray, once the first has turned it away.
- The mistake may lie outside the ring, and the ring's line may cross a burst, even the one that the
  clue names.
- On a phone, a card's tip may need scrolling to.
- A game that the browser fails to save gives no warning.
- A browser has no lock on its storage, so of two moves that are made in different tabs within a few
  milliseconds, one may be lost.
- Only its address leads back to an unfinished deal, since the list of cards has just the course.
- Unfinished deals are never cleared. At about 2 KB each, some 2,500 would fill the storage.

## What's proved, and what's only tested

The proofs are about the game's rules, and not the page around them. It isn't proved that the code
never stops with an error. Whatever isn't listed here as proved is at most tested.

### Proved

**Blocks**
- Rule 1 holds, and a block's poles are on two of its own cells. Laying a block succeeds exactly
  when its cells are inside and free.
- Moving, turning or flipping a block, or swapping its poles, never bends it and moves no other
  block. Which way it turns and where it ends up are only tested.
- Swapping a block's poles exchanges them, and leaves it on or over the same cells. A laid block
  stays laid. That a held one stays held is only tested.
- A turn or an arrow never sends a block to the rack, or leaves it held over cells where it would
  fit. Taking one out puts it on the rack.
- A new or emptied tray has its card's size, with its card's shapes on the rack.

**Judging**
- The field is the sum of the poles' pushes and pulls, each rounded to a whole number. Turning that
  into the slant of a filing, in degrees, is only tested.
- Rule 2 holds for every slant, the figure, the ring, the count of right poles, and whether a tap
  wins or is counted.
- The figure is the average angle between the card's slant and the tray's, at the points that rule 3
  names, rounded up to a tenth of a degree. A point where just one field cancels out counts as 45°.
- A tap wins exactly when the figure is within the margin. That the margin is 3° is only tested.
- A tray with the card's poles and no others always wins, whichever blocks carry them.
- The ring is centered inside the tray, on a cell, between two or where four meet. No other such
  place holds more of the difference. Adding up what a ring holds is only tested.
- Every miss has a clue. It's true of the poles on the card and in the tray, and no true clue is
  nearer to the ring.

**Taps and the message**
- A tap leaves the laid blocks where they lay. Its figure and ring come from judging those blocks,
  and are current exactly while the tray is unchanged.
- Taps and right poles are counted as "Taps and scores" says. No other move, not even undo, changes
  the count of taps, the last tap's result or a win.
- Recording a score keeps that card's best, and changes no other card's. That a win records the
  right score is only tested.
- Rule 6 holds. Telling whether a point is on a cell is only tested, and so is that the rest of the
  paper does tap.
- Rule 9 holds. While a miss is current, the message has the count and ends with the clue for the
  blocks that are now laid, unless the tray is empty, a block is held or a drop was just refused. It
  has a count at no other time. Its wording, with the right numbers and cells, is only tested.
- Rule 10 holds so long as no more blocks are laid than the card has. That no game ever lays more is
  only tested.

**Hints and marks**
- A hint lays a block and counts once, exactly when "Hints" says that it does. No other move, not
  even undo, changes the count of hints.
- It lays a block that the tray lacked, using one of that shape, which ends up chosen. It moves just
  the others that "Hints" names, and none that the packing it follows would keep. That this packing
  solves the card is only tested, as are the choice of it and rule 7.
- Marking and reversing change the marks as "Marks" says, and only they and undo can change one.
  Marking changes no other mark, block, count or result.

**Saved games**
- Rule 5 holds. A game that's read also has its card's size, no block that's bent, held or chosen,
  no negative count and no mark outside the tray, and it isn't won.
- Rule 4 holds, and the figure and the ring come back too, unless the saved game is refused as
  damaged. That an undamaged one is never refused, and survives being stored as text, are only
  tested.
- A save writes nothing unless storage has just been found to hold the text that this tab remembers,
  and the tab remembers the new text only if the browser took it. Reading that text when a card
  opens, taking up another tab's game, and so the whole of rule 11, are only tested.

### Checked as it runs

The program panics if one of these is false. The tests try every shape and lesson, and many deals.

- A shape's picture has an N and an S, and a tray has at least one row and column.
- A lesson's diagram is a packing of known shapes, and a deal finds a packing.
- For a tray that wouldn't win, a hint finds a block that fits inside the walls, and one to use.

A stored tray is checked against rule 1 each time that it's read, and is refused if it breaks it.

### Only tested

- Page tests check that keys and gestures make the right moves, and that the page draws, says and
  saves what the rules give. That includes undo, full storage, and rules 12 and 13.
- The figure, the ring, the count of right poles, the solutions, each hint and random turns in two
  tabs are compared with plain models. Some figures were also worked out by hand or by a separate
  program.
- Rule 7 is tried from random trays and marks. Each key, button and gesture is tried in a tab that
  hasn't yet heard of another's move.
- Lessons and dealt cards can be won by a player's moves, and not with an empty tray, with a block
  left out or with just one of several reversed. Dealt cards fill their trays, and a link keeps
  dealing the same card. Only a sample of the deals is tried.
- The filings that are drawn follow the field that's judged, and don't move when every pole is
  reversed. They're left a little ragged on purpose, most of all where the field is weak.
- A whole game of card 12 is measured in six windows, and five misses in 30, from 360 by 640 to 1280
  by 800. The line breaks in a score are measured at 390 by 800.
- Every canvas is wiped and restored, and those of the game and the list of cards are also checked
  after Chromium's GPU process has crashed.

No test listens to the sounds, and no real screen reader has been tried. Going Back to a page that
the browser had frozen, and storage that's shut off during a game, have only been tried by hand.

## The code

The program is in site/src.

- rules/ has the game's rules as plain functions, and nearly all the claims. The others are in
  words.stet, grip.stet and shelf.stet.
- Every key, button and press that acts on the game goes to controls.stet, which first takes up any
  newer game from another tab. commands.stet says what each can ask for, and grip.stet and
  pointer.stet follow a press until it lifts.
- play.stet holds the game and the best scores, and feedback.stet answers a move with sounds and a
  shake. visit.stet goes from card to card.
- shelf.stet reads and writes each card's saved game, under a key such as `game/2`.
- app.stet and views/ have the markup, and words.stet has the messages. picture/ draws on the
  canvases, and `Canvas`, in views/canvases.stet, decides when.

The page tests are filed by subject, and share player.tests and second_card.tests. The rules' tests
set up games with rules/fixtures.tests, and play at random with rules/moves.tests. Spec functions
and the tests' plain models may look like copies of the code that they check. Keep them apart from
it, so that one slip can't change both.

The page uses Stet's look, icons, dialog, shortcuts, tooltips and extra/undo. It leaves out
extra/sortable and extra/gestures, which reorder rows and pan pictures, since blocks here are
dropped onto a canvas's cells. It has no toasts, since a clue has to stay while the player studies
the card. The card's cells are plain buttons over its canvas, since extra/data_table's grid draws a
table of records, and widgets/list_keys moves along only one axis.
