# Reviews

## 2027-01-09, of f081b5b

**I found no bug.** I tried the built page in Chromium alone, with phones emulated.

- I played 240 pastures at random, 30 of each size and level, up to number 99,999. After each of some 66,000 clicks and keys, with mistakes, Undo, Redo and reloads among them, I compared the page with a model of my own. The cells' labels, the warnings, the choice of hint, the selection, the slider and the count of hints all agreed. A blind search found just one answer to each pasture.
- I tried full and blocked storage, a damaged journal, a killed browser, two tabs playing at once, a frozen tab, Back to a cached one, and the page from before strikes.
- I tried odd addresses, double taps, a held Enter, Caps Lock, shifted digits, and keys pressed behind a dialog.
- I tried twelve screens from 320×568 to 2560×1300, and looked at pictures of hints, stuck cells with strikes, a win, dark mode and high contrast.

### For the owner to decide

README.md doesn't mention these.

1. **On an upright phone, Hint scrolls its own rings out of view.** At 360×740, open 5-2, select row 2, column 5, and tap Hint. The card speaks of "the ringed cells", but one is wholly above the window, and the other half so. At 375×667 both are gone, and the player has to scroll between the words and the cells.
2. **A mistyped link opens another pasture without a word.** After playing 6-12, `?pasture=5-2-Hard` and `?pasture=5-2-gentle` both open 6-12, while the address stays as it was typed.
3. **A right mark that's tightened too far doesn't come back.** In 4-1, mark row 2, column 1 thicker than 1½, which is right, and then thicker than 3½, which is wrong. Following Hint leaves no mark, so the cell could be 1 again.
4. **In high-contrast mode the slider can hardly be seen.** It has no track, and its value is dark gray on black.

README.md names these gaps. I saw each, and each could cost a player something.

5. **A killed browser loses recent saves.** I won 4-1, and killed the browser ten seconds later. The win was gone, with every move but the first.
6. **After a failed save, just opening another tab stops this one's saves until it's reloaded.** Fill the storage, write two numbers in 4-1, free the storage, and open 5-1 in a second tab without playing. The first tab keeps its notice and saves no later move, and a reload loses them all. Without the second tab, its next move saves everything. The owner has accepted this limit, but may not know that it takes no move.
7. **One bad value in the journal loses every tick.** With `"written":"3"` in 5-2's entry, a solved 4-1 opens afresh, with the notice. The owner has accepted this too.
8. **Going back to the page from before strikes (d542d43) silently drops every strike.** A strike in 5-2-hard was gone after one move in 4-1 on that page. README.md says this of an old tab that's still open, but there I saw something else: the strikes stayed, and the old tab said that it couldn't save its own move.
9. **H alone finishes 5-37-hard with one hard step,** where a 5×5 was to take two. This is README.md's open question.

## 2027-01-09, of 92d2823

**I found two small bugs.** Neither loses a move or gives a wrong hint. I looked where the review above didn't, on `stet release`'s output, in Chromium alone, with phones emulated.

- I checked what's painted and said, in 234 pastures of every size and level, played to a win with mistakes on the way, at four pixel densities. In some 28,000 states, the canvas's digits, strikes, tints, patches, hoofprints, rings and holes agreed with the cells' labels. The numbers, lines and cells that the coach and each kind of hint named were true of the board.
- A journal of 70,000 pastures opened in 1.3 s, took under a quarter of a second a move, and kept every entry. Memory hardly grew over three idle minutes, 9,000 keys and 180 changes of pasture. With the processor slowed six times, 40 hard 7×7s each opened within 0.3 s.
- I tried three tabs in one pasture, storage cleared during a game, going offline, a win by keyboard alone, and taps along the slider. On 18 screens, "Clear it" never comes up where Start over was.
- I tried Redo, a graphics reset, other keyboard layouts and large text, which gave what follows.

### Bugs

1. **The board goes blank when the browser's graphics restart.** With an accelerated canvas, open 5-2, and end the GPU process. I used DevTools' `Browser.crashGpuProcess`, standing in for a driver reset. The board should come back, as the sky and the herd do, since the browser restores its canvas. It stayed a plain blue square, with no patches, hoofprints or numbers, until I selected another cell. A solved 4-1 was still blank after 30 seconds and a tap on a cell, with the herd eating on it.
2. **After Redo, the selection can be on a cell that didn't change.** In 5-2, select row 2, column 5, press H twice, and Undo. Select row 5, column 1, press Redo, and then Undo. README.md says "Undoing a hint selects a cell that it changed", which here is row 2, column 5 or row 1, column 4. The page selected row 5, column 1. Redo itself strays too: in 4-1, write 1 in row 1, column 1 and 3 in row 4, column 4, Undo twice, and Redo. The 1 comes back, but the empty row 4, column 4 is selected, so the next digit goes there.

### For the owner to decide

These are numbered on from the nine above, which I didn't try again.

10. **The keys go by the character that's typed.** With the key events of a Russian layout, H and A do nothing, and nor does a Persian layout's 1. A French layout's digits need Shift.
11. **A cell's label doesn't name its marks,** though it names its strikes. In 5-2, mark row 2, column 5 thicker than 1½. A screen reader is told nothing of that mark in the cell, and can only find it by moving the slider until a mark button reads as pressed.
12. **With large text, a phone on its side has to scroll.** At 844×390, with the browser's font at 24 px, 7-3's Hint button is mostly below the window. At 20 px, it and the board still fit.
13. **On a short upright phone, a win by hints leaves the top of the board out of view.** Win 4-1 with the Hint button at 375×667, and row 1's reindeer digs above the window. This is like point 1.
