# Reading the Snow Crust

A number-placing puzzle whose clues are medians. Fill the pasture so that each row and column holds every crust thickness once. A hoofprint gives the middle value of its outlined patch. When the grid is full, the reindeer come down and dig for lichen at the 1s.

It's a web page, written in Stet and drawn on 2D canvases. Stet's pages are experimental, and this one has only been tried in Chromium.

    stet run --watch    # serves it at http://127.0.0.1:8080, with Node 22.15 or later
    stet test           # the page tests need Chromium
    stet test --scripts # also runs those in test/, with Python 3.10 or later
    stet prove
    stet release        # writes the site to site/dist

## How to play

- **Pick a cell and write a number.** An empty cell's small numbers are what its row, its column, your marks and your strikes still allow. Each has its own place, in two rows from 5×5 up.
- **Slide the threshold.** Cells that are sure to be thinner turn yellow, thicker ones blue, and undecided ones stay white.
- **Count.** Fewer than half of a patch can be across the threshold from its hoofprint. The dots beside the hoofprint fill as that room is taken. Once it's gone, mark the rest thinner or thicker.
- **Strike out** a number to note "not 3". While that switch is on, a number key strikes its number in an empty cell, or restores it. A written number hides marks and strikes. Erase takes the number first, and then the marks and strikes together.
- **Hint** explains one step and lets you take it. If you've made a mistake, it first names the wrong number, mark or strike, in that order within a cell, and offers to take off just that.

Hard pastures need two more steps. Hint gives them only when no gentle step applies, and in this order. A line is a row or a column.

- **Confined.** All the cells of a patch that could be its hoofprint's value lie in one line. So that value is struck from the rest of the line.
- **Spoken for.** A patch has room for just one more cell across a threshold next to its hoofprint. A line needs a number from across it, and its only places for that number are undecided cells of the patch. So the patch's other undecided cells are marked to the hoofprint's side.

Hint starts from the selected cell. Mistakes come first, then gentle steps, then Confined and then Spoken for, wherever they are. Among mistakes or gentle steps, it takes one that changes the selected cell, or else another cell of its patch, or else any. Of several that are equally near, it takes the first in its usual order, which ignores the selection. Hard steps always come in that order, whatever is selected. The selection stays if the hint changes that cell. Otherwise it moves to the first cell that the hint changes, in the same patch if there is one.

A hint stays on show when you select another cell, and H or its own button still follows it. The Hint button chooses afresh, and adds to the count of hints unless it comes to the one on show.

There are 99,999 pastures in each of two levels, Gentle and Hard, and four sizes, from 4×4 to 7×7. Every hard one needs a hard step. If you follow Hint from the start, whatever you select on the way, a 5×5 takes at least two, and a 6×6 or 7×7 three. An address such as `?pasture=6-12` or `?pasture=6-12-hard` is the same pasture for everyone, and your progress in each is kept in the browser. Choosing a level or a size opens the last pasture that you opened there. "How to play" lists the keys.

## The rules, and how they're kept

`Puzzle.is_solved_by`, in site/src/rules/puzzle.stet, states the rules of the game. The proofs rely on that definition, which is itself tested on examples and against a separate blind search.

The proofs are about the game's logic, in rules/, journal.stet and hint_count.stet. The page around it is only tested: that a click or key makes the right move in the right cell, and all that's painted, put into words or stored in the browser. The proofs don't rule out a panic either, except in working out a hint and counting it.

Below, your *notes* are your numbers, marks and strikes. A wrong mark or strike isn't a mistake while a written number hides it.

Proved of the pasture:

- A median is one of the patch's values, and at most half of them, rounded down, lie on either side of it. Repeats count separately.
- A pasture has exactly one answer, and gentle hints alone can't finish a hard one, in any order. Both rest on the checks below, which are run as it's made.
- The game is won just when the grid is full and keeps the rules.
- The digging spots are exactly the thinnest cells.

Proved of your moves:

- Writing, marking, striking and erasing do what they say, and no move changes another cell. No move, Undo or saved game can change a given number.
- An empty cell's options are just what its row, its column, your marks and your strikes allow. While your notes are right, they include its real thickness, so it's never tinted to the wrong side.
- A cell is flagged just when its number is repeated in its row or column, or it has no options. A patch is flagged just when more than half of its cells are sure to be below its hoofprint, or more than half above. While your notes are right, nothing is flagged.

Proved of hints:

- There's a hint until the pasture is won, whatever you've played or selected.
- Hint points to a wrong note just when there is one. Any other hint is true of the answer, and is new: it writes in an empty cell, marks undecided ones, or strikes a number that's still an option.
- A hint forces cells thinner or thicker only when their patch has no room left on the other side, or, in Spoken for, when a line needs the last of that room.
- A hard step is given only when no gentle one applies, and Spoken for only when Confined doesn't.
- Which hard step is given doesn't depend on the selection. Following Hint alone, from the start of a hard pasture to the win, takes at least 1, 2, 3 and 3 hard steps, from 4×4 to 7×7, whatever you select on the way.
- Among mistakes, or else gentle steps, Hint takes one that changes the selected cell, if there is one. Failing that, it takes one that changes that cell's patch, and failing that, the first in its usual order.
- The selection stays if the hint changes that cell. Otherwise it goes to the first cell that the hint changes, in the same patch if there is one.
- Following a hint does what it offered, in the cells that it pointed to and no others. Each one brings the end nearer, so following them wins.
- Following a hint never takes away a right number or strike, loosens a right mark, or strikes a real thickness. But a cell keeps only its tightest mark on each side, so taking off a wrong mark doesn't bring back a right one that it replaced.
- The count of hints is always from 0 to 9,999. Adding a hint raises it by one until it gets there.

Proved of the journal, which holds your saved games:

- Given the same pasture, an unfinished game's entry puts its notes back as they were. A solved one comes back solved. That an address always gives the same pasture is only tested.
- No two pastures share an address or an entry. Opening one doesn't change which is the last pasture of any other level or size.
- Saving a move changes no other pasture's entry, and never replaces a win. It replaces its own entry only if that's the one that the tab says it last saw. This doesn't protect a journal that can't be read, which is replaced whole, or a move that's saved in the same instant as another tab's, which can be lost.
- Start over's clearing step only runs after you've said yes. That nothing else wipes a game is only tested.

Checked each time that a pasture is made, with a panic if it fails:

- Each patch has an odd number of cells.
- Its level's hints fill the grid from its givens, and that grid keeps the rules. The proofs of one answer, and of there always being a hint, start from that.
- In a hard one, the gentle hints run out first. The proof that they can't finish it starts from that.

A hard pasture's hard steps are also counted as it's made, with the hints in their usual order, and drafts are thrown away until one has enough. The proof that you take as many starts from that.

Only tested:

- Making a pasture succeeds. Its patches cover each cell once, and are each in one piece. The tests try a sample. All 399,996 pastures of each level have been made once, in a native build, which checked all of that but their being in one piece. Each hard one was also won by following the hints in their usual order, with enough hard steps. The slowest took 60 ms to make there, and about 140 ms as JavaScript.
- A number goes on giving the same pasture. One gentle one of each size is written out in full, and 25 of each size and level are pinned by a checksum.
- A hard step changes every cell that it could. It's compared with a slow model of the two steps.
- Of several hints that are equally near, the first in the usual order is given, and asking again gives the same one. The choice is compared with a slow model, from every cell at every step of some 170 games.
- The hint on show is never out of date, which the proofs about following it take for granted. session.stet has that as a `tested claim`.
- Selecting a cell or showing a hint changes no number, mark or strike, and only a different hint adds to the count.
- What's painted. On one pasture of each size, tests read the pixels for the patches, hoofprints, numbers and options, for the tints and dots at every threshold, and for where the herd digs. Hints' rings, a hard step's patch and line, marks, strikes and red warnings are read back on one or two sizes. How the keys look while they strike has only been checked by eye.
- On a 360 px phone, in one cell of each size, the small numbers are 11 px or more, keep their places, and stand clear of each other, the hoofprint, the marks and a hint's ring.
- On that phone, in each size, a cell with all its numbers struck is flagged, and no red lies on them.
- What's in view on a phone on its side, in each size, on five screens from 568×320 to 932×430.
- What's in view on an upright phone, at 375×667, 360×740 and 390×844, through a game of each size that has every kind of hint. On those and three other screens, each control can be reached while a hint is on show.
- In light and dark high contrast, in each size, the board has just its usual pixels, and the slider's track, handle and value stand out at every threshold.
- When the browser's graphics restart, the board comes back just as it was, and the sky and the herd are painted again, with or without motion.
- What the page says and stores, the Strike out switch, where the level and size buttons go, and Undo and Redo, with the cell that they select. Random play in each size is compared with a plain model.
- The notice about a damaged journal, and reading a saved count of hints.
- Tabs that share a pasture, including that a tab names the right entry when it saves, and catches up on saves that it slept through.
- A yes to Start over clears only the game that it was asked about.
- A cell that has the keyboard's focus is the selected one.

## Choices that the brief left open

- The threshold sits between two thicknesses, as at 2½, so no cell is level with it.
- A few numbers are given, since these hints have nothing to count from on an empty grid.
- Of the gentle steps, only a full patch gives a thinner-or-thicker hint. The others write a number: a cell's last option, the only place for a number in a row or column, or the only place for a hoofprint's own value. You may count along a row too, but no pasture needs it.
- The brief lets a hint force a cell only when its patch has no room left. In Spoken for, the room that a line needs counts as taken. The cells that it marks are all the undecided ones that can't hold the needed number in that line, even those that lie in the line.
- Any of the pasture's numbers can be struck, even one that's already ruled out, and it shows until it's restored. If nothing fits in a cell that has strikes, it's washed red round them and its cross moves to a corner, so that they can be read. One with no strikes has the large cross. Like a wrong mark, a wrong strike under the right number isn't a mistake.
- A pasture opens with its first cell selected, so Hint starts there. Going back to an earlier hint counts again, since it's no longer on show.
- Undo and Redo of a move both select the cell where it was made. For a hint, that's a cell that it changed, chosen as you follow it, by the same rule as showing it. For Start over, it's the cell that was selected then.
- Each tab has its own Strike out switch, which isn't saved.
- A hard step's patch has a solid green outline, and its line a dashed purple one.
- A gentle pasture needn't call for a thinner-or-thicker hint. Four don't: 4-54044, 4-59030, 4-62255 and 4-74364. They stay, so that their links open what they always have.
- `/` stands for the last pasture that any tab opened. So reloading it can bring up a different one, though nothing is lost.
- Start over always asks first. An unfinished game keeps its count of hints, and Undo brings back its numbers, marks and strikes. A solved one loses its tick and its count for good. If the game changes behind the question, even if it's changed back, a yes clears nothing, and the page says so.
- Tabs in the same pasture share one game. Another tab's move empties this one's Undo. If a tab has missed a save in its pasture, its next move is dropped, and it shows the saved game.
- The count of hints stops at 9,999. A saved count above that reads as 9,999, and one below 0 as 0.
- If any part of the journal can't be read, every pasture starts afresh, and nothing is salvaged. The old text is kept under `journal.unread`, and a notice says what happened until it's dismissed or the page is reloaded. A tab that's already open keeps the game on its board.
- If a save fails, the page says so and play goes on. If another tab saves meanwhile, this one can't save again until it's reloaded, which loses its unsaved moves. A browser that's killed can lose its last minute of saves.
- On an upright phone, the board stops at the top of the window, and the cards scroll under it. So the whole board shows with a hint, with the controls once you've followed it, and with "Lichen!" after a win. To pass up a hint, scroll back to the controls.
- That takes a window that's 256 px taller than it's wide, not counting the browser's own bars, or more with large text. A smaller screen still gets the whole hint, or all the controls, but the top of the board goes out of view by what's lacking, which is 8 px at 320×568. Scrolling up brings it back.
- On a phone on its side, the whole board and the controls show side by side. The cards scroll, for a hint or the choice of pasture, while the board stays put.
- The scene is the same in light and dark mode, and stands still for someone who asks for less motion.
- In high contrast, the board keeps its own colors, and the slider takes the system's, like the other controls.

## Known limits

- A mistyped link opens the last pasture without a word.
- Keys go by the character that's typed, so some layouts lack them.
- A cell's label for screen readers doesn't name its marks.
- With 24 px text, a phone on its side has to scroll to Hint.
- A cell's marks are only about 7 px on a 7×7, on a 360 px phone.
- If the site goes back to the page from before strikes, that page reads today's journal, but drops every strike as it opens, and which level each last pasture was in. A tab that was left open on that page drops nothing. Once today's page has saved, that tab says that it can't save its own moves.

## The code

In site/src, rules/ has the puzzle, its hints and its proofs, with no vars or views. There, headway.stet proves that hints never run out, work.stet that following them ends, hardness.stet that gentle ones can't finish a hard pasture, and hard_count.stet that no selection saves a hard step. picture/ paints the canvases, and views/ has the markup. session.stet holds the open game, journal.stet what's saved, and words.stet the explanations.

Saved games and links name a pasture by its number, so a change to the generator, or to the hints or their usual order, changes what they refer to. The pins in rules/pasture.tests are there to catch that, so don't update them to get a test to pass.

onlooker.tests reads digits from the canvas by their likeness to small pictures of them. It has been tried with DejaVu Sans and Liberation Sans, so a machine with a very different font may need other pictures. picture/board.tests measures type by the height of DejaVu Sans's digits.

The scripts in test/ drive the built site in Chromium, for what a page test can't do to the browser.

The page uses Stet's look, icons, dialog, toasts, shortcuts and undo. It leaves out tabs, since the size and level buttons go to another address and not to a panel, and tooltips, since the controls say what they do. A hint or a warning about the grid isn't a toast, since it has to stay beside the board for as long as it applies.
