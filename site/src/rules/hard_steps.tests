// A slow model of the two hard steps, which shares no code with the hints. It lists every step of
// each kind that would rule something out.
import random
import ./game { Game }
import ./grid { Width }
import ./pasture { numbered }
import ./puzzle { Patch }
import ./search { next_hint }

// `line` and `changed` are lists of cells. A confined value has no threshold.
pub data Step { patch: Patch, line: List<Int>, number: Int, threshold: Int?, changed: List<Int> }

pub fn lines(width: Int) -> List<List<Int>> {
  cells = List.filled_by(width * width, cell => cell)
  List.filled_by(width, row => cells.filter(cell => cell / width == row))
    + List.filled_by(width, column => cells.filter(cell => cell % width == column))
}

fn confined(patch: Patch, options: [List<Int>], width: Int) -> List<Step> {
  var steps = List<Step>()
  number = patch.hoofprint
  for line in lines(width) {
    if patch.cells.any(cell => options[cell].has(number) and not line.has(cell)) { continue }
    changed = line.filter(cell => options[cell].has(number) and not patch.cells.has(cell))
    if changed.size > 0 {
      steps.push(Step { patch, line, number, threshold: none, changed })
    }
  }

  steps
}

fn spoken_for(patch: Patch, options: [List<Int>], width: Int) -> List<Step> {
  var steps = List<Step>()
  numbers = List.filled_by(width, index => index + 1)
  for (threshold, across) in [
    (patch.hoofprint - 1, numbers.filter(number => number < patch.hoofprint)),
    (patch.hoofprint, numbers.filter(number => number > patch.hoofprint)),
  ] {
    taken = patch.cells.filter(cell => options[cell].all(option => across.has(option)))
    undecided = patch.cells.filter(
      cell => options[cell].any(option => across.has(option)) and not taken.has(cell)
    )
    if 2 * (taken.size + 1) + 1 != patch.cells.size { continue }
    for line in lines(width) {
      for number in across {
        places = line.filter(cell => options[cell].has(number))
        changed = undecided.filter(cell => not places.has(cell))
        if places.all(cell => undecided.has(cell)) and changed.size > 0 {
          steps.push(Step { patch, line, number, threshold, changed })
        }
      }
    }
  }

  steps
}

pub fn steps_allowed(game: Game) -> List<Step> {
  (patches, options) = (game.pasture.puzzle.patches, game.options())
  first_choice = patches.flat_map(patch => confined(patch, options, game.width()))
  if first_choice.size > 0 { return first_choice }
  patches.flat_map(patch => spoken_for(patch, options, game.width()))
}

test "once the gentle hints run out, the hint is one of the model's, and changes all that it should" {
  set_time_limit(120s)
  width: Width = each(4, 5, 6, 7)
  var rng = random.new(width), confinings = 0, forcings = 0
  for number in 1..=25 {
    var game = Game(numbered(width, number, level: :hard))

    // A few right strikes take the player off the path that the pasture was made on.
    for _ in 0..number % 5 {
      (cell, struck) = (rng.below(width * width), rng.between(1, width))
      if struck != game.pasture.answer[cell] { game.play(cell, :strike(struck)) }
    }

    while game.advice() is some(advice) {
      gentle = next_hint(game.pasture.puzzle, game.notes, :gentle)
      match advice {
        _ if gentle is some(hint) => { expect advice == :deduce(hint) }
        :deduce(:confine(it)) => {
          confinings += 1
          expect steps_allowed(game).has(Step {
            patch: it.patch,
            line: it.line.cells(width),
            number: it.patch.hoofprint,
            threshold: none,
            changed: it.cells,
          })
        }
        :deduce(:spoken_for(it, need)) => {
          forcings += 1
          expect steps_allowed(game).has(Step {
            patch: it.patch,
            line: need.line.cells(width),
            number: need.thickness,
            threshold: Int(it.threshold),
            changed: it.cells,
          })
        }
        else => panic("it's no hard step")
      }

      game.follow(advice)
    }

    expect game.is_won()
  }

  expect confinings > 0 and forcings > 0
}
