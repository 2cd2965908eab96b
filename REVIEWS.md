# Reviews

## 2027-01-08, of 7817223

One small bug was found. None was found in the count of right poles, the judging or the hints.

### Bug: choosing a block can wipe another tab's game

1. In tab A, on card 2 with nothing saved, press `1 down 2 down up`. The second bar is held.
2. Open card 2 in tab B, and press `2 down down t`. Both bars are laid, at "1 tap" and 19.9° off.
3. In tab A, press `1`, which chooses the first bar.
4. Reload tab B.

**Right answer:** B's game comes back. README.md keeps the later move's game, and says that "Just
opening a card or choosing a block isn't a move." B's game does come back if step 1 is `1 down 2`,
which leaves no block held.

**What it did:** B's game is gone for good. The second bar is on the rack, and the page says
"0 taps" and "No tap yet". Escape in step 3 does the same.

### For the owner to decide

These break no written rule, but could hurt a player.

- **Holding H down spends a hint at every key repeat.** On card 12, one long press laid all seven
  blocks. That gives the card away, and undo doesn't take back the count. Should a press give just
  one hint?
- **One stray key in an old tab replaces any amount of work.** Open card 12 in two tabs, press
  `h h h h t` in one, and then `t` on the other's empty tray. That tap isn't counted, but after a
  reload the first tab has an empty tray, "0 taps" and no hints. Should a tab pick up the newer game
  before it moves?
- **A game that can't be saved is lost without warning.** With storage full, press
  `1 down 2 down down t` on card 2 and reload. The game is gone, and the page never said that it
  wasn't saved, as it does for a best score. Unfinished deals are never cleared to make room.
- **On a shorter phone, the count of poles is out of sight.** At 360 by 640, a miss's whole message
  is below the window, and so is the foot of the buttons. It takes scrolling to see it.

### What was tried

The built page was played in Chromium, by keys, mouse and emulated touch.

- The ticket's eight cases, apart from case 4's mark. Card 12 fits at its three sizes, and five other
  sizes were measured. No score broke between a number and its noun.
- 4,500 random keys, drags, marks, undos and reloads, on all twelve lessons and three deals, against
  a separate model. Taps, hints, whether the figure was current, and 1,794 counts of poles and their
  clues all agreed. The figure was within 0.2° of the model's, which rounds nothing. No blocks
  overlapped, and no miss had every pole right.
- Outside the browser, all 300,000 cards that the page can deal. The slowest took 28 ms. On every
  tenth one, hints won, the saved tray came back, and leaving out or reversing one block was at
  least 5.6° off.
- Two tabs on one card, Back, playing on after a win, and storage that's full, blocked or damaged.
- Odd and huge card numbers in the address, keys under a dialog, double clicks, a drop outside the
  bench, two mouse buttons at once, and a finger that slips. At 390 by 800, a tap survives a slip of
  5 pixels, but not of 7.

Other browsers, a real phone, a screen reader and the sounds weren't tried.

## 2027-01-08, of 1109f83

This looked where the review above didn't. Two small bugs were found, both in what's drawn. Neither
loses work or changes a verdict. The code hasn't changed since that review, so its findings stand.

### Bug: the card stays blank after the browser restarts its graphics

1. In Chromium with accelerated canvases, open card 2 and press `1 down 2 down down t`.
2. Restart the GPU process, as a driver's reset would. This was done by DevTools'
   `Browser.crashGpuProcess`, with the flags `--enable-gpu --use-angle=swiftshader
   --enable-unsafe-swiftshader --ignore-gpu-blocklist --enable-gpu-rasterization`. All five canvases
   get `contextlost`, and then `contextrestored`.
3. Press `2 s 1 s t`.

**Right answer:** the card is drawn again. SPEC.md has the player study it, and the page goes on
saying "On the card, A1 and A3 attract."

**What it did:** the paper, blocks and filings came back, but the card didn't. Its place shows just
the ring on the bare table, with no word of what to do. A reload brings it back.

### Bug: a pencil mark can hide a held block's pole, and show the opposite letter

1. On card 11 with nothing saved, press the card's C2 twice, which marks it S. C2 is a burst.
2. Press `3 down r left 1 down 6 down down 3 r`. The rod is held over the left wall.

**Right answer:** the rod's N and S can both be read. README.md says that "a held block shows all of
both its pole marks", and without step 1 it does. A pencil mark should show over a block too, but in
its cell's corner, where it leaves a laid block's letter clear.

**What it did:** the pencilled S lies in the middle of the rod's north disc, and wholly hides its N.
The rod reads S at both ends, and only the red around the mark says otherwise.

### For the owner to decide

These break no written rule, but could hurt a player.

- **Turning a held block twice can still cost a tap.** On card 2, press `1 down s 2 down down 1 r`,
  and click twice on the held bar's end, where it hangs above the tray. The first click turns the
  bar away. The second lands on bare paper, and the page says "1 tap". Rule 6 covers only the cells,
  so a press on the tray's drawn wall taps too. Should either be spared?
- **The ring can cover the very burst that the clue names.** On card 12, press `h h h t`. The clue
  says that "lines burst out of E3", and the ring's line runs through the middle of that burst, and
  of D4's. A ring that's centered where four cells meet crosses the middles of all four.
- **An unfinished deal is saved, but the page offers no way back to it.** On large-7, press `h t`,
  and then open the site with no card in its address. It shows card 1, and the list has no deals.
  Only the deal's address finds it, and every card has the same title in the browser's history.

### What was tried

The released page was played in Chromium, and nothing else was found.

- 3,200 random keys and marks on all twelve lessons, against a separate model of where each turn,
  flip and arrow leaves a block, and of which block a hint lays. Every move agreed, including 370
  hints and 33 times "Nothing to mend". The model finds its own solutions, 18 of them for card 12.
- Scores from two tabs that win one after the other, and from a frozen page that's woken by Back.
  The list of cards with damaged games in storage.
- A game and a score saved by a real build from before hints, 820a69d. Both loaded. A tab left open
  on that build didn't overwrite newer scores, though it didn't save its own next win either.
- Back during a drag, 40 quick changes of card amid taps and turns, a second finger, a dialog that
  opens during a drag, and a touch that's canceled as the phone turns.
- Caps Lock, the number pad, French digits, and keys after the focused button is disabled or gone.
  On a Russian layout Ctrl+Z works, but the S key doesn't.
- Forced colors, a light theme, the accessibility tree, and eight more window sizes from 320 by 568.
- That sounds start at a move, a tap and a win, that none starts when muted, and that muting
  outlasts a reload. Nobody listened to them.
- Holding T for 5 seconds on card 12. The page kept up, but with the processor slowed six times it
  fell 23 seconds behind.

Other browsers, a real phone and a real screen reader still haven't been tried.
