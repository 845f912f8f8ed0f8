// The pasture. It's painted on a canvas, under a grid of clear buttons that take the clicks and the
// focus, and that say what's in each cell.
import browser
import ../picture/board { Scene }
import ../rules/grid { Cell }
import ../rules/notes { tint }
import ../session
import ../words
import ./herd { Herd }
import ./motion

live scene = Scene {
  game: session.game,
  options: session.options,
  clashes: session.clashes,
  selected: if session.is_won { none } else { session.selected },
  threshold: session.threshold,
  advice: session.advice,
}

pub view Field() {
  task paint {
    restart on @scene

    await next_draw()
    canvas = document.element("canvas#board")
    loop {
      board.paint(canvas, @scene)
      await motion.wait_until_stale(canvas)
    }
  }

  // Digits go in the selected cell, so the focus mustn't be left on another.
  task keep_focus_on_selection {
    restart on session.selected

    if Window.find(".cells :focus", "id").size > 0 { focus_selected() }
  }

  <div class="field">
    <canvas id="board" aria-hidden="true"></canvas>
    <div class="cells" role="group" aria-label="The pasture" style.--width="{session.width}">
      for cell in grid.all_cells(session.width) {
        <button
          id="cell-{cell}"
          class="plain"
          aria-label={describe(cell)}
          aria-current={cell == @scene.selected}
          tabindex={if cell == session.selected { 0 } else { -1 }}
          on.click={session.select(cell)}
          on.focus={session.select(cell)}
        ></button>
      }
    </div>
    <Herd/>
  </div>
}

pub fn focus_selected() { Window.focus("cell-{session.selected}") }

fn describe(cell: Cell) -> Text {
  var parts: List<Text> = [words.cell_name(cell, session.width)]
  if session.game.notes[cell].written is some(number) {
    parts.push(if session.game.is_given(cell) { "given {number}" } else { "written {number}" })
  } else {
    parts.push(words.options(session.options[cell]))
    struck = session.game.notes[cell].strikes(session.width)
    if not struck.is_empty() { parts.push(words.strikes(struck)) }
  }

  side = tint(session.options[cell], session.threshold)
  parts.push(if side is some(known) { words.beyond(known, session.threshold) } else { "undecided" })
  if session.advice is some(advice) and advice.cells().has(cell) { parts.push("ringed") }
  if session.clashes.repeated.has(cell) { parts.push("repeated") }
  if session.game.pasture.puzzle.patch_of(cell) is some(patch) {
    parts.push("hoofprint {patch.hoofprint} at {words.cell_name(patch.cells[0], session.width)}")
  }

  parts.join("; ")
}
