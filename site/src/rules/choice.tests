// A slow model of which advice is chosen, which shares no code with the search for it. It lists all
// that's fit to give, in the usual order, and takes the nearest, or the first if they're hard
// steps.
import random { Rng }
import ./game { Advice, Game }
import ./grid { Cell, Line, Width }
import ./hard_steps { lines, steps_allowed }
import ./hints { Confining, Forcing, Need, Placing, Reason }
import ./median { Side, Threshold }
import ./pasture { numbered }
import ./puzzle { Patch }

fn line_through(cells: [Cell], width: Int) -> Line {
  if cells[1] == cells[0] + 1 { return Line { direction: :row, index: cells[0] / width } }
  Line { direction: :column, index: cells[0] }
}

fn hoofprint_side(patch: Patch, threshold: Int) -> Side {
  if patch.hoofprint <= threshold { :thinner } else { :thicker }
}

fn mistakes(game: Game) -> List<Advice> {
  grid.all_cells(game.width()).filter_map(cell => {
    game.notes[cell].mistake(game.pasture.answer[cell]).map(it => Advice.rub_out(cell, it))
  })
}

fn gentle_steps(game: Game) -> List<Advice> {
  (patches, options, width) = (game.pasture.puzzle.patches, game.options(), game.width())
  var steps = List<Advice>()
  for cell, left in options {
    if left.size == 1 {
      steps.append(placings(left[0], [cell], :last_option, game, options))
    }
  }

  for patch in patches {
    for threshold in max(patch.hoofprint - 1, 1)..=min(patch.hoofprint, width - 1) {
      side = hoofprint_side(patch, threshold)
      thinner = patch.cells.filter(cell => options[cell].all(option => option <= threshold))
      thicker = patch.cells.filter(cell => options[cell].all(option => option > threshold))
      cells = patch.cells.filter(cell => not thinner.has(cell) and not thicker.has(cell))
      across = if side == :thinner { thicker.size } else { thinner.size }
      if 2 * across + 1 == patch.cells.size and cells.size > 0 {
        steps.push(:deduce(:force(Forcing { patch, threshold: Threshold(threshold), side, cells })))
      }
    }
  }

  for patch in patches {
    reason = Reason.only_place_for_hoofprint(patch)
    steps.append(placings(patch.hoofprint, patch.cells, reason, game, options))
  }

  for line in lines(width) {
    for number in 1..=width {
      steps.append(placings(number, line, :only_place_in(line_through(line, width)), game, options))
    }
  }

  steps
}

// Has one step if just one of the cells can take the thickness, and that one's empty.
fn placings(
  thickness: Int,
  cells: [Cell],
  reason: Reason,
  game: Game,
  options: [List<Int>],
) -> List<Advice> {
  [cell] = cells.filter(it => options[it].has(thickness)) else return []
  if game.notes[cell].written is not none { return [] }
  [:deduce(:place(Placing { cell, thickness, reason }))]
}

fn hard_advice(game: Game) -> List<Advice> {
  options = game.options()
  steps_allowed(game).map(step => {
    (patch, cells, line) = (step.patch, step.changed, line_through(step.line, game.width()))
    threshold = step.threshold else return Advice.deduce(:confine(Confining { patch, line, cells }))
    places = step.line.filter(cell => options[cell].has(step.number))
    side = hoofprint_side(patch, threshold)
    forcing = Forcing { patch, threshold: Threshold(threshold), side, cells }
    Advice.deduce(:spoken_for(forcing, Need { line, thickness: step.number, places }))
  })
}

fn choices(game: Game) -> List<Advice> {
  if mistakes(game).size > 0 { return mistakes(game) }
  gentle = gentle_steps(game)
  if gentle.size > 0 { gentle } else { hard_advice(game) }
}

fn nearest(allowed: [Advice], selected: Cell, game: Game) -> Advice {
  [patch] = game.pasture.puzzle.patches.filter(it => it.cells.has(selected)) else panic("no patch")
  in_cell = allowed.filter(advice => advice.cells().has(selected))
  in_patch = allowed.filter(advice => advice.cells().any(cell => patch.cells.has(cell)))
  (in_cell + in_patch + allowed)[0]
}

fn choose(allowed: [Advice], selected: Cell, game: Game) -> Advice {
  if kind_of(allowed[0]) is "confined" | "spoken for" { return allowed[0] }
  nearest(allowed, selected, game)
}

fn kind_of(advice: Advice) -> Text {
  match advice {
    :rub_out(_, _) => "mistake"
    :deduce(:confine(_)) => "confined"
    :deduce(:spoken_for(_, _)) => "spoken for"
    else => "gentle"
  }
}

// Most of these are wrong.
fn play_at_random(edit game: Game, edit rng: Rng) {
  (cell, number) = (rng.below(game.notes.size), rng.between(1, game.width()))
  game.play(cell, match rng.below(3) {
    0 => :write(number)
    1 => :strike(number)
    else => :mark(if rng.chance(0.5) { :thinner } else { :thicker }, Threshold(max(number - 1, 1)))
  })
}

test "at each step of a game, and from every cell, the advice is the model's" {
  set_time_limit(120s)
  width: Width = each(4, 5, 6, 7)
  var rng = random.new(width), kinds_with_a_nearer = Set<Text>()
  for number in 1..=[100, 40, 16, 12][width - 4] {
    var game = Game(numbered(width, number, level: if number % 4 == 0 { :gentle } else { :hard }))
    for _ in 0..number % 3 * 2 { play_at_random(edit game, edit rng) }
    while game.advice() is some(usual) {
      allowed = choices(game)
      expect usual == allowed[0]
      for cell in 0..game.notes.size {
        chosen = choose(allowed, cell, game)
        expect game.advice_near(cell) == chosen

        // Asking again, from where the selection has gone, gives the same advice.
        expect game.advice_near(chosen.cell_nearest(cell, game.pasture.puzzle)) == chosen
        if nearest(allowed, cell, game) != usual { _ = kinds_with_a_nearer.add(kind_of(chosen)) }
      }

      game.follow(choose(allowed, rng.below(game.notes.size), game))
    }

    expect game.is_won() and game.advice_near(0) is none
  }

  expect kinds_with_a_nearer.size == 4
}
