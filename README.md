# Reading the Snow Crust

A number-placing puzzle whose clues are medians. Fill the pasture so that each row and column holds every crust thickness once. A hoofprint gives the middle value of its outlined patch. When the grid is full, the reindeer come down and dig for lichen at the 1s.

It's a web page, written in Stet and drawn on 2D canvases. Stet's pages are experimental, and this one has only been tried in Chromium.

    stet run --watch    # serves it at http://127.0.0.1:8080, with Node 22.15 or later
    stet test           # the page tests need Chromium
    stet prove
    stet release        # writes the site to site/dist

## How to play

- **Pick a cell and write a number.** An empty cell's small numbers are what its row, its column and your marks still allow.
- **Slide the threshold.** Cells that are sure to be thinner turn yellow, thicker ones blue, and undecided ones stay white.
- **Count.** Fewer than half of a patch can be across the threshold from its hoofprint. The dots beside the hoofprint fill as that room is taken. Once it's gone, mark the rest thinner or thicker.
- **Hint** explains one step and lets you take it. If you've made a mistake, it points to that first.

There are numbered pastures in four sizes, from 4×4 to 7×7. An address such as `?pasture=6-12` is the same pasture for everyone, and your progress in each is kept in the browser. "How to play" lists the keys.

## The rules, and how they're kept

`Puzzle.is_solved_by`, in site/src/rules/puzzle.stet, states the rules of the game. The proofs rely on that definition, which is itself tested on examples and against a separate blind search.

Proved:

- A median is one of the patch's values, and at most half of them, rounded down, lie on either side of it. Repeats count separately.
- A hint forces cells thinner or thicker only when the patch has no room left on the other side.
- Whatever a hint deduces is true of the answer, and a note that it calls wrong is wrong.
- While your notes are right, a cell's real thickness is among its options, so it's never tinted to the wrong side.
- A pasture has exactly one answer. What's proved is that a puzzle which the hints can finish has no second one. That they do finish it is checked each time a pasture is made.
- The game is won just when the grid is full and keeps the rules.
- No move, Undo or saved game can change a given number.
- The digging spots are exactly the thinnest cells.

Checked whenever a patch is made: it has an odd number of cells.

Only tested:

- Making a pasture succeeds. Its patches cover each cell once, and are each in one piece.
- There's always another hint until the pasture is solved, whatever you've played.
- Broken rules are shown in red, and right notes never are.
- All that the page draws, says and saves, including that it paints the tints that the rules give and walks the herd to the digging spots.

## Choices that the brief left open

- The threshold sits between two thicknesses, as at 2½, so no cell is level with it.
- A few numbers are given, since these hints have nothing to count from on an empty grid.
- Only a full patch gives a thinner-or-thicker hint. The other hints write a number: a cell's last option, the only place for a number in a row or column, or the only place for a hoofprint's own value. You may count along a row too, but no pasture needs it.
- Starting a solved pasture over takes away its tick, and resets its count of hints.
- The scene is the same in light and dark mode, and stands still for someone who asks for less motion.

## The code

In site/src, rules/ has the puzzle, its hints and its proofs, with no vars or views. picture/ paints the canvases, and views/ has the markup. session.stet holds the open game, journal.stet what's saved, and words.stet the explanations.

Saved games and links name a pasture by its number, so a change to the generator or to the hints changes what they refer to. A test pins a few pastures to catch that.

The page uses Stet's look, icons, dialog, shortcuts and undo. It leaves out tabs, since the size buttons go to another address and not to a panel; toasts, since a hint or a warning has to stay beside the board for as long as it applies; and tooltips, since the controls say what they do.
