# Match the Iron Filings

A puzzle in a web page. A card shows the swirls that iron filings made over some hidden magnets. Fit
the same magnets into your tray, tap the paper above it, and watch 12,000 filings settle. If they
miss, the page says how many poles are right, circles the region that differs most, and says which
poles near it are to blame.

A course of twelve cards teaches you to read the lines, and you can deal new cards in three sizes.
The page's address names its card, so you can send one to a friend.

It's written in Stet, whose pages are experimental. It has only been tried in Chromium.

    stet run --watch    # serves the page
    stet prove          # proves the claims
    stet test           # runs the tests, which need Chromium
    stet test --scripts # also runs test/graphics.py, which needs Python
    stet release        # writes the site to site/dist

## How to play

| To | Pointer | Keys |
|-|-|-|
| Choose a block | Press it | Its number on the rack |
| Move it | Drag it | The arrows |
| Turn it | Press it again, or **Turn** | R |
| Flip it over | **Flip** | F |
| Swap its poles | **Swap poles** | S |
| Take it out | Drag it off the paper | Backspace |
| Settle the filings | Press the paper outside the tray's cells, or **Tap the paper** | T |
| Take a hint | **Hint** | H |
| Pencil a mark | Press a cell of the card | Tab to the card, the arrows, then Enter or Space |

A press on an empty cell does nothing, and leaves the chosen block chosen. A press counts where it
goes down, even if it slips a little before it lifts.

A drag is one move, however the block is turned on the way, and a block that's dropped where it
doesn't fit goes back as it was. One that doesn't fit after a turn or a flip shuffles to the
nearest opening that overlaps where it was. If there's none, or the arrows move it to where it
doesn't fit, it's held askew above the tray. There it takes no cell and makes no field, and it goes
to the rack if you choose another block or tap the paper. One that hangs over a wall is drawn far
enough in to show both its poles' discs. Swapping poles never moves a block.

The browser remembers your best win of each card, dealt or not, and the page shows it beside the
card's title. The best has the fewest hints, and then the fewest taps. A tap isn't counted if the
tray is empty or unchanged. It's unchanged if it looks just as it did at the last tap, or would with
every pole reversed, whatever moves came between. The count stops when the card is won. Wherever a
score is shown, each number stays on the same line as its noun.

The ring is where the filings differ most. The mistake may lie outside it. A tap on an empty tray
shows "No field", with no needle or ring.

On a phone as small as 360 by 640, the card, the paper, the rack, the buttons, the figure and a
miss's whole message are in view together. On a short one, the buttons go beside the paper. A card's
tip may need scrolling to.

If the browser restarts its graphics, every picture comes back by itself, as it was.

## How many poles are right

The figure can get worse when you add a correct block. So after a miss, the message says something
like "8 of 14 poles are right.", just before it speaks of the ring.

- The second number is how many bursts the card has, however many blocks are laid.
- The first counts the poles of laid blocks that lie on a burst and are the right kind for it,
  whichever block carries them. Held blocks, blocks on the rack and pencil marks count for nothing.
- No card says which bursts are north (rule 2). So the whole tray is counted as it lies and with
  every pole reversed, and **the larger count is shown.**

## Hints

A hint lays one block of a *solution*, which is any packing of all the card's blocks with exactly
the card's poles, or all of them reversed. A solution *keeps* a laid block if it has one of the same
shape, cells and poles.

- It takes the solutions that keep the most laid blocks, and of those, the ones that agree with the
  most pencil marks. Of their blocks that the tray lacks, it lays the one whose north comes first in
  reading order, and then whose south does.
- It uses a block of that shape that the solution doesn't keep: a laid one if it can, and then the
  lowest number. That block ends up chosen. Any other that's in its way, or held, goes to the rack.
- The message names the block and its poles until your next action. A hint isn't a tap, so it
  settles no filings and wins nothing.
- If a tap would already win, a hint changes nothing and isn't counted. A won card gives no hints.
- One press gives one hint, however long it's held, whether it's H or a key on the button. The other
  keys repeat.
- One undo takes back all that a hint moved, but not its count. Hints are shown after taps, as in
  "2 taps, 1 hint", and a win with hints counts as matched.

## Pencil marks

Pressing a cell of the card marks it N, then S, then clears it. The mark shows in that cell's corner
on both card and paper. Marks cost nothing, are never judged, and never make a figure out of date.

- On the paper, a mark shows over a laid block, but goes under one that's held or dragged.
- Each change of a mark is one step of undo. Reversing every pole reverses the marks in the same
  step, even with an empty tray. Emptying the tray leaves them.
- While the keyboard's focus is on the card, the arrows go from cell to cell. A block's number gives
  them back to that block. Marking with the pointer leaves the focus where it was.

## Saved games

Each card, in the course or dealt, keeps its own game in the browser after every move, mark, hint
or tap. When you come back, the blocks, marks and counts are as you left them, and so are the last
tap's filings, figure, ring and clue. A block that was held is on the rack, nothing is chosen, and
there's nothing to undo. Emptying the tray keeps the counts.

- A card is in progress if it has a block in the tray, a mark, a hint or a counted tap, and the list
  of the course's cards says so.
- Games and scores from before there were hints still load, with no hints or marks.
- **Unfinished deals are never cleared.** At about 2 KB each, some 2,500 would fill the browser's
  storage.
- A win ends the saved game, and the moves that follow it aren't saved. The card next opens afresh.
- A saved game that's damaged, isn't a legal tray of that card's blocks, or has a negative count or
  a mark outside the tray, opens afresh. Best scores are kept apart from the games.
- If the browser can't save, play goes on, and a card comes back as it was last saved. While you
  stay on the card, unsaved moves aren't thrown back to that save.

### Two tabs on one card

**A tab never saves an older game over a newer one.** When another tab changes the card's saved
game, this one takes it up as a reload would, at the latest before your next key or press acts. So
nothing is held or chosen, a drag is called off, and there's nothing to undo.

- If the other tab won, this one starts the card afresh, and shows the best score. A tab that's
  showing its own win goes on showing it.
- Opening a card, choosing a block or playing a different card disturbs no other tab.
- Another tab's save also replaces any moves that this one couldn't save.
- A browser has no lock on its storage, so of two moves that are made in different tabs within a few
  milliseconds, one may be lost.

## Limits

- A press on bare paper or on the tray's wall taps, and may cost a tap. That includes a second click
  where a held block overhung the tray, once the first has turned it away.
- The ring's line may cross a burst, even the one that the clue names.
- A game that the browser fails to save gives no warning.
- Only its address leads back to an unfinished deal. The list of cards has just the course.

## The rules that it keeps

1. Blocks take whole cells of the tray, and never share one.
2. Filings have no arrows, so reversing every pole is the same answer.
3. Any packing wins if its filings lie within 3° of the card's on average. That's measured at 16
   points in each cell, and along a border just outside the tray. Only the pattern counts, and not
   which blocks made it.
4. Leaving an unwon card and coming back changes neither where its laid blocks lie, nor its marks,
   nor its counts, nor whether the next tap is counted.
5. Whatever the browser has stored, a card has just its own blocks, and they keep rule 1.
6. No press on a cell of the tray costs a tap.
7. From any tray and any marks, hints alone reach a tray that wins, in no more hints than the card
   has blocks. None of them moves a block that an earlier one in that run laid.
8. Every hint that lays a block counts toward that game's score, even if you undo it, empty the
   tray, or leave and come back. Hints go with their game, and don't outlast a saved game that's
   lost, as when the browser can't save.
9. The count of right poles is about the blocks that are in the tray now, and is shown only while
   their figure is current.
10. A miss never says that all the poles are right.
11. So long as the browser can save, playing a card in two tabs by turns loses no laid block, mark,
    tap or hint.
12. One press never costs more than one hint.
13. No pencil mark hides the letter on either pole of a block that's held or dragged.

The field is a simple, flat one. Each block has two poles, whose pull falls off as one over the
distance, and the rest of its metal has no effect.

### What's proved

The proofs are about the game's rules, and not the page around them. That a key or a gesture makes
the right move, and that the page shows and saves what the rules say, are only tested. It isn't
proved that the code never stops with an error.

Below, the *figure* is how many degrees off a tap was, and the *clue* is the sentence that names the
poles to blame. A tap's result is *current* while the tray is unchanged.

**Blocks**
- A block's two poles are on two of its own cells. No block in the tray crosses its wall or shares a
  cell, so no pole does either.
- Laying a block succeeds exactly when its cells are inside and free.
- Moving, turning or flipping a block, or swapping its poles, never bends it and moves no other
  block. Which way it turns and where it ends up are only tested.
- Swapping a block's poles exchanges them, and leaves it on or over the same cells. A laid block
  stays laid. That a held one stays held is only tested.
- A turn or an arrow never sends a block to the rack, or leaves it held over cells where it would
  fit. Taking one out puts it on the rack.
- A new game starts with an empty tray of its card's size, and its card's shapes on the rack.
  Emptying the tray goes back to that.

**Judging**
- The field is the sum of the pushes and pulls of the poles in the tray, each rounded to a whole
  number. Turning that into the field's slant, in degrees, is only tested.
- Reversing every pole changes no slant, no figure and no ring, nor whether a tap wins.
- The figure is the average angle between the card's slant and the tray's, at the points that rule 3
  names, rounded up to a tenth of a degree. A point where just one field cancels out counts as 45°.
- A tap wins exactly when the figure is within the margin. That the margin is 3° is only tested.
- A tray with the card's poles and no others always wins, whichever blocks carry them, and so does
  one with all of them reversed.
- The ring is centered inside the tray, on a cell, between two or where four meet. No other such
  place holds more of the difference. Adding up what a ring holds is only tested.
- Every miss has a clue. It's true of the poles on the card and in the tray, and no true clue is
  nearer to the ring.

**Tapping**
- A tap leaves the blocks in the tray where they lay. Its figure and ring come from judging those
  blocks, and are current exactly while the tray is unchanged. Reversing every pole is no change.
- A tap adds one to the count, unless the tray is empty or unchanged or the card is won, and then it
  adds none. No other move, not even undo, changes that count, the last verdict or a win.
- Recording a score keeps that card's best, by hints and then taps, and changes no other card's.
  That a win records the right score is only tested.
- A press that goes down on a cell never ends as a tap. Telling whether a point is on a cell is only
  tested, and so is that the rest of the paper does tap.

**Right poles**
- The two numbers follow "How many poles are right", and reversing every pole changes neither.
- A miss has fewer right poles than the card has bursts, so long as no more blocks are laid than the
  card has. That no game, with all its moves and undos, ever lays more is only tested.

**The message**
- While a miss is current, the message has the count of right poles and ends with the clue, unless
  the tray is empty, a block is held or a drop was just refused. It has a count at no other time.
- Both are worked out from the blocks that are now in the tray. Putting them into words, with the
  right numbers and cells, is only tested, and so is the count's place in the message.

**Hints and marks**
- A hint lays a block and adds one to the count of hints, unless the card is won or a tap would win
  it, and then it changes nothing. No other move, not even undo, changes that count.
- It lays a block that the tray lacked, using one of that shape, which ends up chosen. Any other
  that's in its way or held goes to the rack, and the rest stay.
- It moves no block that belongs to the packing that it's following. That this packing solves the
  card, and so that a hint is right, is only tested. So are the choice of packing, and rule 7.
- Marking a cell goes N, S, clear, and changes no other mark, no block, no count and no verdict.
  Reversing every pole reverses each mark. Only those two moves and undo can change a mark.

**Saved games**
- Whatever saved game is read, the tray has the card's size and just the card's blocks, none of them
  bent, held or chosen. Neither count is negative, every mark is inside the tray, and the card isn't
  won.
- Unless it's refused as damaged, a saved game comes back with its laid blocks where they lay and
  the rest on the rack. It has the same marks, counts, figure and ring, and the figure is current
  exactly if it was before. That an undamaged game is never refused, and survives being stored as
  text, are only tested.
- Saving a game writes nothing unless storage has just been found to hold the text that this tab
  remembers, and it remembers the new text only if the browser took it. Reading that text when a
  card opens, taking up another tab's game, and so rule 11, are only tested.

### What's checked as it runs

These panic if they're false, and the tests try every shape and lesson, and many deals.

- A shape's picture has an N and an S, and a tray has at least one row and column.
- A lesson's diagram is a packing of known shapes, and a deal finds a packing.
- For a tray that wouldn't win, a hint finds a block that fits inside the walls, and one to use.

A stored tray is checked each time that it's read. If a block crosses its wall or shares a cell, the
card opens afresh.

### What's only tested

- The jobs that are named above. The figure and the ring are compared with a plain model in floating
  point, and with figures that were worked out by hand or by a separate program.
- The solutions are compared with a plain search, and each hint with a plain model. Rule 7 is tried
  from random trays and marks, on lessons and dealt cards. The count of right poles is compared with
  a plain model too.
- A key that's held down gives at most one hint.
- Undo goes back through the earlier trays and marks one step at a time, up to a thousand steps.
- A held block goes to the rack at a tap or another choice, and undo brings it back to the hand.
- Once it has glided into place, a held block shows all of both its poles' discs, and a press takes it
  wherever it's drawn. No pencil mark covers either letter of a held or dragged block.
- Lessons and dealt cards can be won by a player's moves, and not with an empty tray, with a block
  left out or with just one of several reversed. Dealt cards fill their trays, and a link keeps
  dealing the same card. Only a sample of the deals is tried.
- The filings that are drawn follow the field that's judged, and don't move when every pole is
  reversed. They're left a little ragged on purpose, most of all where the field is weak.
- When the page saves, resumes and ends a game, also with two tabs or full storage, and what it says
  of progress and best scores. Random turns in two tabs are compared with a model, and each key,
  button and gesture is tried in a tab that hasn't yet heard of the other's move.
- The page itself: that keys and gestures make the right moves, and that it draws the game's blocks,
  marks, figure, ring, message and counts. After a move the old figure is dimmed, and its ring is
  dashed. An empty tray's figure and ring aren't shown.
- Every canvas of the game, the list of cards and the help is drawn as it was after it's wiped and
  restored, and the first two after Chromium's GPU process has crashed.
- At 360 by 640, 375 by 667, 390 by 664, 390 by 800, 844 by 390 and 1280 by 800, card 12's whole
  game is in view, and the stamp covers no cell. The longest message also fits, with the paper's
  cells at least 28 pixels wide, at 27 sizes from 360 by 640 to 390 by 844. At 390 by 800, no line
  breaks between a score's number and its noun.

No test listens to the sounds, and no real screen reader has been tried. Going Back to a page that
the browser had frozen, and storage that's shut off during a game, have only been tried by hand.

## The code

It's all in site/src, apart from test/graphics.py, which drives Chromium to wipe the canvases.

- rules/ has the blocks, the tray, the field, the judging, the count of right poles, the cards,
  hints, marks and saved games. All the claims are here, apart from those on the message, in
  words.stet, one on a press, in grip.stet, and those on saving, in shelf.stet.
- picture/ works out where things are drawn, and draws them.
- commands.stet and grip.stet turn keys and gestures into moves, and play.stet holds the game.
- shelf.stet keeps each card's game in the browser, under a key such as `game/2`, and tells when
  another tab has changed it.
- app.stet and views/ have the markup, and words.stet has the page's messages.

It uses Stet's look, icons, dialog, shortcuts, tooltips and extra/undo. It leaves out extra/sortable
and extra/gestures, which reorder rows and pan pictures, since blocks here are dropped onto a
canvas's cells. It has no toasts, since a clue has to stay while the player studies the card. The
card's cells are plain buttons over its canvas, since extra/data_table's grid draws a table of
records, and widgets/list_keys moves along only one axis.
