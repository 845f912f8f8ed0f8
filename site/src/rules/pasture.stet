// Makes the pastures. The same width and number always give the same one.
import random { Rng }
import ./grid { Cell, Width, all_cells }
import ./headway { hints_never_run_out }
import ./median { median }
import ./notes { first_notes }
import ./puzzle { Patch, Puzzle }
import ./solver { follow_hints, has_only_answer, solve }
import ./terrain { random_crust, random_outlines }

const drafts_per_pasture = 6

pub type Pasture { pub readonly puzzle: Puzzle, pub readonly answer: List<Int> }
  claim has_only_answer(@puzzle, @answer)
  claim hints_never_run_out(@puzzle, @answer, :hard)

// Returns none unless hints alone can solve the puzzle.
pub fn Pasture.of(take puzzle: Puzzle) -> Pasture? {
  answer = try solve(puzzle, :hard)
  Pasture { puzzle, answer }
}

pub fn numbered(width: Width, number: Int) -> Pasture {
  var rng = random.stream(width, number)
  drafts = List.filled_by(drafts_per_pasture, _ => draft(width, edit rng))
  best = copy drafts.max_by(interest) else panic("there are drafts")
  Pasture.of(best) else panic("a draft can be solved")
}

// The best puzzles give little away, and often have the player count across a threshold.
fn interest(puzzle: Puzzle) -> Int {
  var notes = first_notes(puzzle)
  forcings = follow_hints(puzzle, edit notes, :gentle).count(hint => hint is :force(_))
  forcings - puzzle.givens.count(given => given is not none)
}

fn draft(width: Width, edit rng: Rng) -> Puzzle {
  crust = random_crust(width, edit rng)
  patches = random_outlines(width, edit rng)
    .map(cells => Patch { cells, hoofprint: median(cells.map(cell => crust[cell])) })
  blank = Puzzle { width, patches, givens: List.filled(crust.size, none) }

  var order = all_cells(width)
  rng.shuffle(edit order)
  var given = enough_givens(blank, crust, order)

  // A later given often makes an earlier one needless.
  for cell in copy given {
    others = given.filter(other => other != cell)
    if solve(showing(blank, crust, others), :gentle) is not none { given = others }
  }

  showing(blank, crust, given)
}

// Follows the hints, and gives away the next empty cell in `order` whenever they run out.
fn enough_givens(blank: Puzzle, crust: [Int], order: [Cell]) -> List<Cell> {
  var notes = first_notes(blank), given = List<Cell>()
  for cell in order {
    if notes[cell].written is not none { continue }
    given.push(cell)
    notes[cell].written = crust[cell]
    follow_hints(blank, edit notes, :gentle)
  }

  given
}

fn showing(blank: Puzzle, crust: [Int], given: [Cell]) -> Puzzle {
  Puzzle {
    ..blank,
    givens: List.filled_by(crust.size, cell => if given.has(cell) { crust[cell] } else { none }),
  }
}
