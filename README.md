# Match the Iron Filings

A puzzle in a web page. A card shows the swirls that iron filings made over some hidden magnets. Fit
the same magnets into your tray, tap the paper above it, and watch 12,000 filings settle. If they
miss, the page circles the region that differs most, and says which poles near it are to blame.

A course of twelve cards teaches you to read the lines, and you can deal new cards in three sizes.
The page's address names its card, so you can send one to a friend.

It's written in Stet, whose pages are experimental. It has only been tried in Chromium.

    stet run --watch    # serves the page
    stet prove          # proves the claims
    stet test           # runs the tests, which need Chromium
    stet release        # writes the site to site/dist

## How to play

| To | Pointer | Keys |
|-|-|-|
| Choose a block | Press it | Its number on the rack |
| Move it | Drag it | The arrows |
| Turn it | Press it again, or **Turn** | R |
| Flip it over | **Flip** | F |
| Swap its poles | **Swap poles** | S |
| Take it out | Drag it off the paper | Backspace |
| Settle the filings | Press the paper where there's no block, or **Tap the paper** | T |

A block that's dropped where it doesn't fit goes back. One that's turned, flipped or moved by the
keys to where it doesn't fit is held askew above the tray. There it takes no cell and makes no
field, and it goes to the rack if you choose another block or tap the paper.

The browser remembers the fewest taps in which you've matched each card. A tap isn't counted if the
tray is empty, or looks just as it did at the last tap, whatever moves came between. The count stops
when the card is won. A half-filled tray isn't kept when you reload or change cards.

## The rules that it keeps

1. Blocks take whole cells of the tray, and never share one.
2. Filings have no arrows, so reversing every pole is the same answer.
3. Any packing wins if its filings lie within 3° of the card's on average. That's measured at 16
   points in each cell, and along a border just outside the tray. Only the pattern counts, and not
   which blocks made it.

The field is a simple, flat one. Each block has two poles, whose pull falls off as one over the
distance, and the rest of its metal has no effect.

### What's proved

These hold for every call that returns. It isn't proved that the code never panics.

- No block in the tray crosses its wall or shares a cell. Laying a block succeeds exactly when its
  cells are inside and free, and moves no other block.
- Reversing every pole changes the slant of the field at no point, and changes neither the verdict,
  the average gap nor the ring.
- A tap wins exactly when the measured gaps average 3° or less, and the figure in the verdict is on
  the same side of the margin. A card's own packing always matches it.
- Of the places where the ring may go, none holds more of the measured difference.
- A clue is true of the poles that were found on the card and in the tray.

### What's only tested

- The field's formula, the angles, where gaps are measured, where the ring may go and what it holds.
  The tests use figures that were worked out by hand or by a separate program.
- Finding the poles for a clue, choosing the nearest clue, and putting it into words.
- Turns and flips keep a block's shape. Every lesson can be won, and not with a block left out or
  with just one of several reversed. Dealt cards fill their trays.
- The filings that are drawn follow the field that's judged, and don't move when every pole is
  reversed. They're left a little ragged on purpose, most of all where the field is weak.
- The page itself: dragging, keys, undo, what's drawn, the tap count, saved scores and addresses.

No test listens to the sounds.

## The code

It's all in site/src.

- rules/ has the blocks, the tray, the field, the judging and the cards. All the claims are here.
- picture/ works out where things are drawn, and draws them.
- commands.stet and grip.stet turn keys and gestures into moves, and play.stet holds the game.
- app.stet and views/ have the markup, and words.stet has the page's messages.

It uses Stet's look, icons, dialog, shortcuts, tooltips and extra/undo. It leaves out extra/sortable
and extra/gestures, which reorder rows and pan pictures, since blocks here are dropped onto a
canvas's cells. It has no toasts, since a clue has to stay while the player studies the card.
