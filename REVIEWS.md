# Reviews

## 2027-01-08, at 3e37aca

**No bug found.**

### What was tried

All of it was on the released site, in Chromium.
- 255 random puzzles, in all six houses, with two to nine arrows and nested eaten meals. Each verdict and par matched a separately written model. The 121 that can be won were opened by link in another browser and played, and their opening notes and 1,290 moves matched too.
- About 2,200 random steps in the maker, with switches, refusals, Undo, Redo and reloads. The saved draft, tray, switches and bubbles matched the model after each.
- Titles that are blank, too long, right to left, or full of emoji, markup or control characters. Damaged links, Back and Forward, and double clicks.
- Two tabs, a frozen tab, a draft that's cut short, blocked storage, a reload right after a win, and deleting a puzzle while it's being checked.
- A check that runs to its limit (9 s), a puzzle just under the limit won by hints, 2,000 moves and 1,000 undos in one game, and 200 pop quizzes (each dealt in under a second).
- A screen 360 by 740, with nine arrows and the homework seven stomachs deep.

### For the owner to decide

Each of these was seen, and could cost a player something. README.md allows the first five.

1. **"Copy puzzle in play" can lose a draft for good.** Add the cat to a draft, press that button, and reload. The cat is gone, and Undo can't bring it back. The button doesn't ask, and a draft with no par can't be kept anywhere else.
2. **A better win from before Keep is lost.** Play a copy of "Doggy bag", win by 3, 1, 2, 2, press Try again, win by 3, 3, 3, 1, 3, and press Keep. It shows "Best 5" and an A, though the A+ was earned a moment before.
3. **Two tabs can make a result worse.** Keep that copy, and play those two wins in two tabs, the longer one ending up to 30 ms later. It shows "Best 5". At 100 ms apart it shows "Best 4", so one person is unlikely to meet this.
4. **A title that's too long is dropped whole.** Type "The dog and the vacuum go for a very long walk" over a checked copy of the first level, and press Keep. The refusal shows, but the field goes back to "The usual excuse", and the puzzle is kept under that name.
5. **Some dead ends get no warning.** After 2, 3, 3 in "The final exam", the page says nothing. A hint only says that it can't find a way.
6. **Keep in the game takes back a new title.** Keep a puzzle as "Old" and play it. Go back to the maker, and keep it as "New". Press "Back to the game", and Keep there. It's listed as "Old" again, with its result.
7. **A link that's already in the address does nothing.** Open a link, press "Back to the maker", and go to the same link in that tab. The maker stays. In a game, the moves stay. A reload does open the puzzle at its start.
