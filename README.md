# Reading the Snow Crust

This is a number-placing puzzle whose clues are medians. Reindeer can only paw through thin snow, so you work out how thick the crust is in every cell of their pasture. When the grid is full, the herd comes down and digs for lichen at the 1s.

It's a web page, written in Stet and drawn on 2D canvases. Stet's pages are experimental, and this one has only been tried in Chromium.

    stet run --watch    # serves it at http://127.0.0.1:8080, with Node 22.15 or later
    stet test           # the page tests need Chromium
    stet test --scripts # also runs those in test/, with Python 3.10 or later
    stet prove
    stet release        # writes the site to site/dist

## How to play

Fill the pasture so that each row and column holds every thickness once. A hoofprint gives the median of its outlined patch, which is the middle value once they're sorted. Repeats count separately, so the median of 1, 4, 1 is 1.

You reason by counting. The slider sets a threshold, and tints each cell yellow if it's sure to be thinner, or blue if it's sure to be thicker. Undecided cells stay white. Fewer than half of a patch can be across the threshold from its hoofprint, and the dots beside the hoofprint fill as that room is taken. Once it's gone, the rest of the patch is on the hoofprint's side.

Open http://127.0.0.1:8080/?pasture=4-1 to try it.

    patches    givens     hoofprints
    a a a b    . 4 . .    a: 3
    a a b b    . . . .    b: 2
    c c d d    . . . .    c: 3
    c d d d    2 . . .    d: 2

1. Look at patch c, with the slider at 2½, where it starts. The middle of its three cells is a 3, so only one can be thinner than 2½. The given 2 already is.
2. Select row 3, column 1, and press **Mark thicker than 2½**. Do the same in row 3, column 2. Both turn blue.
3. A cell's small numbers show what could still fit. Row 3, column 2 has only a 3 left, since its column has a 4. Press **3** to write it.
4. That leaves only a 4 in row 3, column 1. Select it, and press **4**.

If you're stuck, **Hint** explains one step and lets you take it. **Strike out** notes that a cell is "not 3". The page's "How to play" lists the keys.

## What's proved, and what's only tested

The proofs are about the game's logic, in rules/, journal.stet and hint_count.stet. The page around it is only tested, including which move a click or key makes, and all that's painted, said or stored. The proofs don't rule out a panic either, except in working out a hint and counting it.

They rely on `Puzzle.is_solved_by`, in site/src/rules/puzzle.stet, to say what an answer is. That definition is itself tested on examples, and against a separate blind search.

Below, your *notes* are your numbers, marks and strikes, and a *line* is a row or a column. [The rules](#the-rules) explain the kinds of hint.

### Proved of a pasture

- A median is one of the patch's values, and at most half of them, rounded down, lie on either side of it.
- A pasture has exactly one answer, and gentle hints alone can't finish a hard one, in any order.
- The game is won just when the grid is full and keeps the rules.
- The digging spots are exactly the thinnest cells.

### Proved of your moves

- Writing, marking, striking and erasing do what they say, and no move changes another cell. No move, Undo or saved game can change a given number.
- An empty cell's options are just what its row, its column, your marks and your strikes allow. While your notes are right, they include its real thickness, so it's never tinted to the wrong side.
- A cell is flagged just when its number is repeated in a line, or it has no options. A patch is flagged just when more than half of its cells are sure to be below its hoofprint, or more than half above. While your notes are right, nothing is flagged.

### Proved of hints

- There's a hint until the pasture is won, whatever you've played or selected.
- Hint points to a wrong note just when there is one. Any other hint is true of the answer, and is new: it writes in an empty cell, marks undecided ones, or strikes a number that's still an option.
- A hint forces cells thinner or thicker only when their patch has no room left on the other side, or when a line needs the last of that room.
- The hint and the selection follow rules 1 to 4 of [Which hint comes next](#which-hint-comes-next).
- Following Hint alone, from the start of a hard pasture to the win, takes at least 1, 2, 3 and 3 hard steps, from 4×4 to 7×7, whatever you select on the way.
- Following a hint does what it offered, in the cells that it pointed to and no others. Each one brings the end nearer, so following them wins.
- Following a hint never takes away a right number or strike, loosens a right mark, or strikes a real thickness. But a cell keeps only its tightest mark on each side, so taking off a wrong mark doesn't bring back a right one that it replaced.
- The count of hints is always from 0 to 9,999. Adding a hint raises it by one until it gets there.

### Proved of the journal, which holds your saved games

- Given the same pasture, an unfinished game's entry puts its notes back as they were. A solved one comes back solved.
- No two pastures share an address or an entry. Opening one doesn't change which is the last pasture of any other level or size.
- Saving a move changes no other pasture's entry, and never replaces a win. It replaces its own entry only if that's the one that the tab says it last saw. This doesn't protect a journal that can't be read, which is replaced whole, or a move that's saved in the same instant as another tab's, which can be lost.
- Start over's clearing step only runs after you've said yes.

### Checked as each pasture is made

If one of the first three checks fails, the page panics.

- Each patch has an odd number of cells.
- Its level's hints fill the grid from its givens, and that grid keeps the rules. The proofs of one answer, and of there always being a hint, start from that.
- In a hard one, the gentle hints run out first. The proof that they can't finish it starts from that.
- A hard one's hard steps are counted in the usual order, and drafts are thrown away until one has enough. The proof that you take as many starts from that.

### Only tested

- Making a pasture succeeds, and its patches cover each cell once, each in one piece. The tests try a sample. All 399,996 of each level have also been made once, natively, which checked all but their being in one piece, and won each hard one with enough hard steps. The slowest took 60 ms, or about 140 ms as JavaScript.
- An address goes on giving the same pasture. Checksums pin 25 of each size and level.
- A hard step changes every cell that it could, and the choice of hint keeps rule 5. Both are compared with slow models.
- The hint on show is never out of date, which the proofs about following it take for granted.
- Selecting a cell or showing a hint changes no note, and nothing but Start over wipes a game.
- The page keeps its rules for Undo, Redo, Start over, Strike out, counting hints, choosing a pasture and saving. A tab names the right entry when it saves. Random play is compared with a plain model.
- A cell that has the keyboard's focus is the selected one.
- The board shows the game. Tests read its pixels in each size, but try hints' outlines, marks, strikes and red warnings in just one or two. How the keys look while they strike has only been checked by eye.
- On a 360 px phone, in one cell of each size, the small numbers are 11 px or more, and stand clear of each other, the hoofprint, the marks, a hint's ring and any red.
- Phones keep the right things in view, on five sideways screens and three upright ones. Upright, each control can be reached while a hint is on show.
- In high contrast, the board has just its usual pixels, and the slider stands out.
- When the browser's graphics restart, the board, the sky and the herd come back.

## The rules

These add to what's said above.

### Pastures

- There are 99,999 pastures in each of two levels, Gentle and Hard, and four sizes, from 4×4 to 7×7. An address such as `?pasture=6-12` or `?pasture=6-12-hard` is the same pasture for everyone.
- Choosing a level or a size opens the last pasture that you opened there. `/` stands for the last one that any tab opened, so reloading it can bring up a different one, though nothing is lost.
- A pasture opens with its first cell selected.
- A few numbers are given, since the hints have nothing to count from on an empty grid.
- A gentle pasture needn't call for a thinner-or-thicker hint. Four don't: 4-54044, 4-59030, 4-62255 and 4-74364. They stay, so that their links open what they always have.

### Moves

- The threshold sits between two thicknesses, so no cell is level with it.
- While Strike out is on, a number key strikes its number in an empty cell, or restores it. Any of the pasture's numbers can be struck, even one that's already ruled out, and it shows until it's restored.
- A written number hides marks and strikes, and a wrong one isn't a mistake while it's hidden. Erase takes the number first, and then the marks and strikes together.
- Undo and Redo of a move both select the cell where it was made. For a hint, that's a cell that it changed, chosen as you follow it, by rule 4 below. For Start over, it's the cell that was selected then.
- Start over always asks first. An unfinished game keeps its count of hints, and Undo brings back its notes. A solved one loses its tick and its count for good. If the game changes behind the question, even if it's changed back, a yes clears nothing, and the page says so.

### Kinds of hint

- A hint about a **mistake** names the wrong number, mark or strike, in that order within a cell, and offers to take off just that.
- There are four **gentle steps**. One marks the undecided cells of a full patch. The others write a number: a cell's last option, the only place for a hoofprint's own value, or the only place for a number in a line. You may count along a line too, but no pasture needs it.
- **Confined** is the first of two hard steps, which only hard pastures need. All the cells of a patch that could be its hoofprint's value lie in one line. So that value is struck from the rest of the line.
- **Spoken for** is the second. A patch has room for just one more cell across a threshold next to its hoofprint. A line needs a number from across it, and its only places for that number are undecided cells of the patch. So the patch's other undecided cells are marked to the hoofprint's side, even those that lie in the line. The brief lets a hint force a cell only when its patch has no room left, and here the room that the line needs counts as taken.

### Which hint comes next

The search for hints has a *usual order*, which ignores the selection.

1. Mistakes come first, then gentle steps, then Confined and then Spoken for, wherever they are.
2. Among mistakes or gentle steps, Hint takes one that changes the selected cell, or else another cell of its patch, or else the first in the usual order.
3. Hard steps always come in the usual order, whatever is selected.
4. The selection stays if the hint changes that cell. Otherwise it moves to the first cell that the hint changes, in the same patch if there is one.
5. Of several hints that are equally near, the first in the usual order is given, and asking again gives the same one.

A hint stays on show when you select another cell, and H or its own button still follows it. The Hint button chooses afresh, and adds to the count of hints unless it comes to the one on show. So going back to an earlier hint counts again.

### Saving, and other tabs

- Your progress in each pasture is kept in the browser. Each tab has its own Strike out switch, which isn't saved.
- Tabs in the same pasture share one game, and another tab's move empties this one's Undo. A tab catches up on saves that it slept through. If it has still missed one in its pasture, its next move is dropped, and it shows the saved game.
- A saved count of hints above 9,999 reads as 9,999, and one below 0 as 0.
- If any part of the journal can't be read, every pasture starts afresh, and nothing is salvaged. The old text is kept under `journal.unread`, and a notice says what happened until it's dismissed or the page is reloaded. A tab that's already open keeps the game on its board.
- If a save fails, the page says so and play goes on.

### Looks and layout

- Each of a cell's small numbers has its own place, in two rows from 5×5 up.
- A cell where nothing fits has a large cross. If it has strikes, it's washed red round them and the cross moves to a corner, so that they can be read.
- A hard step's patch has a solid green outline, and its line a dashed purple one.
- On an upright phone, the board stops at the top of the window, and the cards scroll under it. So the whole board shows with a hint, with the controls once you've followed it, and with "Lichen!" after a win. To pass up a hint, scroll back to the controls.
- On a phone on its side, the whole board and the controls show side by side. The cards scroll, for a hint or the choice of pasture, while the board stays put.
- The scene is the same in light and dark mode, and stands still for someone who asks for less motion.
- In high contrast, the board keeps its own colors, and the slider takes the system's, like the other controls.

## Known limits

- A mistyped link opens the last pasture without a word.
- Keys go by the character that's typed, so some layouts lack them.
- A cell's label for screen readers doesn't name its marks.
- With 24 px text, a phone on its side has to scroll to Hint.
- A cell's marks are only about 7 px on a 7×7, on a 360 px phone.
- To show the whole board, an upright phone needs a window that's 256 px taller than it's wide, not counting the browser's own bars, or more with large text. A smaller screen still gets the whole hint, or all the controls, but the top of the board goes out of view by what's lacking, which is 8 px at 320×568. Scrolling up brings it back.
- If another tab saves after this one has failed to, this one can't save again until it's reloaded, which loses its unsaved moves.
- A browser that's killed can lose its last minute of saves.
- If the site goes back to the page from before strikes, that page reads today's journal, but drops every strike as it opens, and which level each last pasture was in. A tab that was left open on that page drops nothing. Once today's page has saved, that tab says that it can't save its own moves.

## The code

In site/src, rules/ has the puzzle and its hints, with no vars or views, and rules/proofs/ has the longer proofs. session.stet has what the player can do, saving.stet loads and saves the open game, and journal.stet says what's saved. picture/ paints the canvases, views/ has the markup, and words.stet the explanations.

A test that opens the page goes in page_tests/, in the file for its subject. There, player.tests has the shared steps, and onlooker.tests reads pixels. Other tests stand beside their code. The scripts in test/ drive the built site, for what a page test can't do to the browser.

Saved games and links name a pasture by its number, so a change to the generator, or to the hints or their usual order, changes what they refer to. The pins in rules/pasture.tests are there to catch that, so don't update them to get a test to pass.

The tests read the canvas's digits by the shapes and heights of DejaVu Sans, so a very different font may need other pictures in onlooker.tests.

The page uses Stet's look, icons, dialog, toasts, shortcuts and undo. It leaves out tabs, since the size and level buttons go to another address and not to a panel, and tooltips, since the controls say what they do. A hint or a warning about the grid isn't a toast, since it has to stay beside the board for as long as it applies.
