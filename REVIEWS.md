# Reviews

## 2027-01-09, at f5b1ffc

I played the served page in Chromium, on the real clock, and found no wrong move, par, best or hint.

- The ticket's seven cases, and broken, empty and matched links.
- 12,360 random moves, Undos, hints, Restarts, reloads and visits to the workshop, on 309 small streets in two tabs, against a model of my own. Every street, hint, lit button, par and best agreed, as did the count of stars. So did the pars of 36 deals.
- Double clicks on Remove, Watch, Next puzzle and "Play this street", keys behind the help, Hint and a reload during Watch, a canceled deal, damaged saved games, bringing back a street that was set aside, full storage and a phone's width. I didn't try touch or sound.

### Bugs

In both, Hint works for a minute and a half on a question that the page can settle in seconds. README.md describes the behavior ("It pauses while a hint is being looked for", and "looking back over many of those is slow"). I count them because the ticket gives 60 moves three seconds in puzzle 2, and these are small streets too.

1. **The way out of a large dead end takes 90 seconds.**
   - Input: open `?street=W_byy_-Ey___b-W_byy_`, whose par is 2. Advance 2, and then 1, 2, 3 twenty times over. Press Hint.
   - Right: "Dead end. Undo 61 moves.", within seconds. The first move loses for good. Open the position after it, `?street=W_ryy_-Ebr___-W_byy_`, and in 3 seconds the page has tried all 80,431 arrangements.
   - Seen: "Looking for a way…" for 92 seconds, and then "Undecided. The search gave up here, but there's a route further back. Undo 61 moves." Another game of 60 moves took 94 seconds.
2. **Asking just after a reload turns a 2-second answer into an 88-second one.**
   - Input: open `?street=W_r_yb__r-Wyb_bbyyb`, and press the keys `112122221121221221121111212112212112212112122122221212212212`. Reload, and press H within a second, while it says "Working out par…".
   - Right: "Dead end. This street can't be won, even from its start.", within seconds. Someone who waits 2 seconds before pressing H gets that at once.
   - Seen: "Looking for a way…" and "Working out par…" for 88 seconds, and then "Undecided. The search gave up before it found a route, but there may be one." About 2 seconds later, that changed by itself to the right answer.

### For the owner to decide

- **Hint can advise Undo in a game that can still be won.** In puzzle 11, advance 3, 1, 4, 4, 2, 2. Hint says "Undecided. The search gave up here, but there's a route further back. Undo 1 move." Opened as a link, that position has a par of 12. The words are honest, though they aren't the ticket's "Dead end". It's common in the last two puzzles, and can be slow: puzzle 12 after 4, 2, 3, 4, 3, 4, 4, 2, 3, 1 took 24 seconds to say "Undo 10 moves."
- **A reload forgets the route that hints were following.** In puzzle 11, press the keys `344322241124131124`. Hint says 20 moves, and 19 once it's taken. Reload, and it says 32.
- **With the browser's storage full, examining a link loses your own street.** Edit the workshop's street, fill the storage, open `?street=Ebb__-W__y_-E___r`, press "Examine or change it", and reload. The link's street has replaced yours, and none is set aside. The page does say "Your changes couldn't be saved on this device."
- **The help says of Streets won, "Press one to play it again."** Pressing the one that you've just won, while it's still open, does nothing. The card's "Play again" works.
