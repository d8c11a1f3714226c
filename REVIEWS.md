# Reviews

## 2027-01-09, at f5b1ffc

I played the served page in Chromium, on the real clock, and found no wrong move, par, best or hint.

- The ticket's seven cases, and broken, empty and matched links.
- 12,360 random moves, Undos, hints, Restarts, reloads and visits to the workshop, on 309 small streets in two tabs, against a model of my own. Every street, hint, lit button, par and best agreed, as did the count of stars. So did the pars of 36 deals.
- Double clicks on Remove, Watch, Next puzzle and "Play this street", keys behind the help, Hint and a reload during Watch, a canceled deal, damaged saved games, bringing back a street that was set aside, full storage and a phone's width. I didn't try touch or sound.

### Bugs

In both, Hint works for a minute and a half on a question that the page can settle in seconds. README.md describes the behavior ("It pauses while a hint is being looked for", and "looking back over many of those is slow"). I count them because the ticket gives 60 moves three seconds in puzzle 2, and these are small streets too.

1. **The way out of a large dead end takes 90 seconds.**
   - Input: open `?street=W_byy_-Ey___b-W_byy_`, whose par is 2. Advance 2, and then 1, 2, 3 twenty times over. Press Hint.
   - Right: "Dead end. Undo 61 moves.", within seconds. The first move loses for good. Open the position after it, `?street=W_ryy_-Ebr___-W_byy_`, and in 3 seconds the page has tried all 80,431 arrangements.
   - Seen: "Looking for a way…" for 92 seconds, and then "Undecided. The search gave up here, but there's a route further back. Undo 61 moves." Another game of 60 moves took 94 seconds.
2. **Asking just after a reload turns a 2-second answer into an 88-second one.**
   - Input: open `?street=W_r_yb__r-Wyb_bbyyb`, and press the keys `112122221121221221121111212112212112212112122122221212212212`. Reload, and press H within a second, while it says "Working out par…".
   - Right: "Dead end. This street can't be won, even from its start.", within seconds. Someone who waits 2 seconds before pressing H gets that at once.
   - Seen: "Looking for a way…" and "Working out par…" for 88 seconds, and then "Undecided. The search gave up before it found a route, but there may be one." About 2 seconds later, that changed by itself to the right answer.

### For the owner to decide

- **Hint can advise Undo in a game that can still be won.** In puzzle 11, advance 3, 1, 4, 4, 2, 2. Hint says "Undecided. The search gave up here, but there's a route further back. Undo 1 move." Opened as a link, that position has a par of 12. The words are honest, though they aren't the ticket's "Dead end". It's common in the last two puzzles, and can be slow: puzzle 12 after 4, 2, 3, 4, 3, 4, 4, 2, 3, 1 took 24 seconds to say "Undo 10 moves."
- **A reload forgets the route that hints were following.** In puzzle 11, press the keys `344322241124131124`. Hint says 20 moves, and 19 once it's taken. Reload, and it says 32.
- **With the browser's storage full, examining a link loses your own street.** Edit the workshop's street, fill the storage, open `?street=Ebb__-W__y_-E___r`, press "Examine or change it", and reload. The link's street has replaced yours, and none is set aside. The page does say "Your changes couldn't be saved on this device."
- **The help says of Streets won, "Press one to play it again."** Pressing the one that you've just won, while it's still open, does nothing. The card's "Play again" works.

## 2027-01-09, a second look, at 40b6392

I played the released page in Chromium, on the real clock, and looked where the review above didn't. I found no new bug. The code hasn't changed since that review, so its two are still open.

- 145 random large streets, of 3 to 5 lanes and 5 to 8 spots, against a model of my own: each color's verdict, route, "at least" figure and count of arrangements, then par, and then up to 14 hints, counting down any Undos. All agreed. The slowest examination took 32 seconds.
- Back and Forward during Watch, a deal and the advice to undo, and a deal that arrives behind the help. A page that Back wakes, or a frozen tab, doesn't overwrite a newer street or best, even by Undo.
- Emulated touch: holds of 0.05 to 2.5 seconds, and runs of quick taps on a lane and on Undo. Double taps on Remove, Watch, "Play again", "Examine or change it" and a street that's set aside.
- Links with huge numbers, bad escapes, extra parameters or 2,000 lanes. The number pad, Caps Lock and held keys. Windows from 100 by 100 to 3840 by 2160.
- Sound starts its notes only when it's on, and again after a reload. I didn't listen to it, or use a real phone.

### Also for the owner to decide

- **A win that can't be beaten gets no star, and the page still doubts that the street can be won.** Open `?street=E__byyy-E_ryyrb-E__yry_-Wr_y_yr`, and press the keys `1142143232`. Beside "All yellow in 10 moves" and "Best 10", it says "Par is undecided, and this one may have no answer. If there's a route, it takes at least 10 moves." Those two figures make par 10, but no star comes, even after a reload.
- **At the page's bare address, a reload loses a second try at a puzzle.** With just puzzle 1 solved, open `/`, which shows puzzle 2. Win it by 2, 1, press "Play again", advance 2, and reload. Puzzle 3 opens, and the game is gone, though the best is kept. README.md promises the game only when a reload opens the same puzzle.
- **On a short screen, a hint hides a lane, or can't be seen.** At 915 by 412, which is a phone on its side, advance 4 in puzzle 12 and press Hint. The words cover all of lane 5 until the next move. At 375 by 553 or 844 by 390, open `?street=E_yrr-E__r_-E____-E____`, scroll just far enough to see Hint, and tap it. The answer is below the screen's edge and nothing is lit, so it seems to do nothing.
- **On a phone, the workshop's size buttons move from under the finger.** At 390 by 664, tap "More lanes" twice in one place. The first tap makes the avenue taller, so the second misses. The other three buttons do likewise.
- **With the system's high-contrast colors, Undo isn't lit.** In `?street=Ebb__-W__y_-E___r-E____-W____`, advance 3, 3, 1, 3, and press Hint. The words are right, but Undo looks like Restart. A hinted lane's signs aren't lit either.
