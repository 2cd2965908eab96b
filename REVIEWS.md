# Reviews

## 2027-01-08, of 7817223

One small bug was found. None was found in the count of right poles, the judging or the hints.

### Bug: choosing a block can wipe another tab's game

1. In tab A, on card 2 with nothing saved, press `1 down 2 down up`. The second bar is held.
2. Open card 2 in tab B, and press `2 down down t`. Both bars are laid, at "1 tap" and 19.9° off.
3. In tab A, press `1`, which chooses the first bar.
4. Reload tab B.

**Right answer:** B's game comes back. README.md keeps the later move's game, and says that "Just
opening a card or choosing a block isn't a move." B's game does come back if step 1 is `1 down 2`,
which leaves no block held.

**What it did:** B's game is gone for good. The second bar is on the rack, and the page says
"0 taps" and "No tap yet". Escape in step 3 does the same.

### For the owner to decide

These break no written rule, but could hurt a player.

- **Holding H down spends a hint at every key repeat.** On card 12, one long press laid all seven
  blocks. That gives the card away, and undo doesn't take back the count. Should a press give just
  one hint?
- **One stray key in an old tab replaces any amount of work.** Open card 12 in two tabs, press
  `h h h h t` in one, and then `t` on the other's empty tray. That tap isn't counted, but after a
  reload the first tab has an empty tray, "0 taps" and no hints. Should a tab pick up the newer game
  before it moves?
- **A game that can't be saved is lost without warning.** With storage full, press
  `1 down 2 down down t` on card 2 and reload. The game is gone, and the page never said that it
  wasn't saved, as it does for a best score. Unfinished deals are never cleared to make room.
- **On a shorter phone, the count of poles is out of sight.** At 360 by 640, a miss's whole message
  is below the window, and so is the foot of the buttons. It takes scrolling to see it.

### What was tried

The built page was played in Chromium, by keys, mouse and emulated touch.

- The ticket's eight cases, apart from case 4's mark. Card 12 fits at its three sizes, and five other
  sizes were measured. No score broke between a number and its noun.
- 4,500 random keys, drags, marks, undos and reloads, on all twelve lessons and three deals, against
  a separate model. Taps, hints, whether the figure was current, and 1,794 counts of poles and their
  clues all agreed. The figure was within 0.2° of the model's, which rounds nothing. No blocks
  overlapped, and no miss had every pole right.
- Outside the browser, all 300,000 cards that the page can deal. The slowest took 28 ms. On every
  tenth one, hints won, the saved tray came back, and leaving out or reversing one block was at
  least 5.6° off.
- Two tabs on one card, Back, playing on after a win, and storage that's full, blocked or damaged.
- Odd and huge card numbers in the address, keys under a dialog, double clicks, a drop outside the
  bench, two mouse buttons at once, and a finger that slips. At 390 by 800, a tap survives a slip of
  5 pixels, but not of 7.

Other browsers, a real phone, a screen reader and the sounds weren't tried.
