# Reviews

## 2027-01-08, at 3e37aca

**No bug found.**

### What was tried

All of it was on the released site, in Chromium.
- 255 random puzzles, in all six houses, with two to nine arrows and nested eaten meals. Each verdict and par matched a separately written model. The 121 that can be won were opened by link in another browser and played, and their opening notes and 1,290 moves matched too.
- About 2,200 random steps in the maker, with switches, refusals, Undo, Redo and reloads. The saved draft, tray, switches and bubbles matched the model after each.
- Titles that are blank, too long, right to left, or full of emoji, markup or control characters. Damaged links, Back and Forward, and double clicks.
- Two tabs, a frozen tab, a draft that's cut short, blocked storage, a reload right after a win, and deleting a puzzle while it's being checked.
- A check that runs to its limit (9 s), a puzzle just under the limit won by hints, 2,000 moves and 1,000 undos in one game, and 200 pop quizzes (each dealt in under a second).
- A screen 360 by 740, with nine arrows and the homework seven stomachs deep.

### For the owner to decide

Each of these was seen, and could cost a player something. README.md allows the first five.

1. **"Copy puzzle in play" can lose a draft for good.** Add the cat to a draft, press that button, and reload. The cat is gone, and Undo can't bring it back. The button doesn't ask, and a draft with no par can't be kept anywhere else.
2. **A better win from before Keep is lost.** Play a copy of "Doggy bag", win by 3, 1, 2, 2, press Try again, win by 3, 3, 3, 1, 3, and press Keep. It shows "Best 5" and an A, though the A+ was earned a moment before.
3. **Two tabs can make a result worse.** Keep that copy, and play those two wins in two tabs, the longer one ending up to 30 ms later. It shows "Best 5". At 100 ms apart it shows "Best 4", so one person is unlikely to meet this.
4. **A title that's too long is dropped whole.** Type "The dog and the vacuum go for a very long walk" over a checked copy of the first level, and press Keep. The refusal shows, but the field goes back to "The usual excuse", and the puzzle is kept under that name.
5. **Some dead ends get no warning.** After 2, 3, 3 in "The final exam", the page says nothing. A hint only says that it can't find a way.
6. **Keep in the game takes back a new title.** Keep a puzzle as "Old" and play it. Go back to the maker, and keep it as "New". Press "Back to the game", and Keep there. It's listed as "Old" again, with its result.
7. **A link that's already in the address does nothing.** Open a link, press "Back to the maker", and go to the same link in that tab. The maker stays. In a game, the moves stay. A reload does open the puzzle at its start.

## 2027-01-08, a second review, at 06f076b

**One small bug: a wrong message on a full disk.** It loses nothing. No wrong move, par or grade was found.

### The bug

**Deleting a puzzle that couldn't be saved says that it's kept.** This was seen both times that it was tried.
- Input: leave the browser no room for the site (here, a storage quota of one byte, set through DevTools). Check a copy of "The usual excuse", and press Keep, which rightly says "Your changes couldn't be saved on this device." Open the report card, delete that puzzle, and confirm.
- The right answer: no word of success for that Keep, since the puzzle was never saved and has now been deleted.
- What it did: the warning went away, and "It's kept under My puzzles." appeared, over an empty My puzzles.

### What was tried

All of it was on the released site, in Chromium, and where the first review didn't look.
- A real upgrade from the build before the switches (c9b345e), with 23 kept puzzles, 31 links, a draft and five levels' results. All were the same afterwards, and keeping each puzzle again added none.
- About 5,900 random clicks, taps and keys across all the screens, with links, Back, Forward and reloads, often in the middle of an animation. The note always agreed with what was inside what, and the saved level results with the wins. So did 475 previews with their moves, and about 1,300 chalkboards, as drawn, with their charts. 764 hints were followed, and each won just when it said "1 reversal".
- A full disk, blocked storage after its warning is dismissed, site data cleared while the page is open, a killed browser, and a page that Back restores after another tab has saved.
- Plain http, and links with a query or `index.html` in them.
- Shortcuts in dialogs, on switches and after the focused button goes. The number pad, Caps Lock, and Japanese input and half an emoji in a title.
- Eight screens from 320 by 568 to 1920 by 1080, two of them dark, on which every control could be reached. The largest check with the processor slowed four times (34 s, and no pause over 0.3 s).

### For the owner to decide

These go on from the seven above.

8. **A failed save only warns once.** With storage blocked, win the first level and dismiss the warning. Win "Doggy bag", and there's no new one. The report card says "2 of 15 handed in", and a reload makes that 0. On a full disk, a second Keep says nothing either way, and its puzzle is listed until a reload, though there the browser asks before leaving.
9. **A crash can lose the last minute's level results and draft.** Keep a puzzle, add the cat to the draft, win the first level, and kill the browser 2 to 40 s later. The cat and the win are gone, and the kept puzzle isn't. After 75 s, or an ordinary quit, nothing is lost.
10. **A small phone on its side can't show the house and the arrows together.** At 740 by 360, the house of "The final exam" fills the first screen, and the chalkboard is below it.
11. **My puzzles aren't in alphabetical order.** They're listed as "Puzzle 10", "Puzzle 2", "Zebra", "apple".
12. **The question before a delete cuts off a title that's one long word,** such as 40 Ws, and scrolls sideways to show the rest.

Once in the random steps, Forward from the title field to a link brought up "This page has changed, and your text may not have been saved." It didn't come back in two tries by hand, and in those the title was saved.
