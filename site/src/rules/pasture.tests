import crc { crc32 }
import ./game { Game }
import ./median { Threshold, side_of }
import ./sketch { pinned, pinned_number, sketch_of }

// People's saved games and links name a pasture by its number, so what these three tests expect
// mustn't change.
test "a number always gives the same patches, hoofprints, givens and answer" {
  width: Width = each(4, 5, 6, 7)
  expect sketch_of(numbered(width, pinned_number(width))) == pinned(width)
}

test "so do the first twenty numbers of each size, and a few up to the last" {
  (width, expected) = each((4, 1136033038), (5, 2908241199), (6, 1816016534), (7, 597382572))
  expect checksum_of(width, :gentle) == expected
}

test "and so do the same numbers of the hard level" {
  (width, expected) = each((4, 1814299972), (5, 3248554224), (6, 2662507159), (7, 3740905672))
  expect checksum_of(width, :hard) == expected
}

fn checksum_of(width: Width, level: Level) -> u32 {
  var checksum: u32 = 0
  for number in List.filled_by(20, index => index + 1) + [100, 257, 1000, 65_537, 99_999] {
    sketch = sketch_of(numbered(width, number, level: level))
    checksum = crc32(checksum, sketch.patches + sketch.hoofprints + sketch.givens + sketch.answer)
  }

  checksum
}

test "in their usual order, hints take enough hard steps in a hard pasture, and none in a gentle one" {
  (width, fewest) = each((4, 1), (5, 2), (6, 3), (7, 3))
  level = each(Level.gentle, Level.hard)
  var game = Game(numbered(width, each(1..=12), level: level)), steps = 0
  expect (solve(game.pasture.puzzle, :gentle) is none) == (level == :hard)
  while game.advice() is some(advice) {
    if advice.crossing_line() is not none { steps += 1 }
    game.follow(advice)
  }

  expect game.is_won() and if level == :hard { steps >= fewest } else { steps == 0 }
}

test "whatever is selected on the way, following Hint takes enough hard steps" {
  set_time_limit(120s)
  (width, fewest) = each((4, 1), (5, 2), (6, 3), (7, 3))
  var rng = random.new(width)
  for number in 1..=60 {
    pasture = numbered(width, number, level: :hard)
    for chance_of_selecting in [0.0, 0.5, 1.0, 1.0] {
      var game = Game(pasture), selected = 0, steps = 0
      while game.advice_near(selected) is some(advice) {
        if advice.crossing_line() is not none { steps += 1 }
        game.follow(advice)
        selected = advice.cell_nearest(selected, pasture.puzzle)
        if rng.chance(chance_of_selecting) { selected = rng.below(game.notes.size) }
      }

      expect game.is_won() and steps >= fewest
    }
  }
}

test "a puzzle is only a pasture of its own level" {
  expect Pasture.of(numbered(4, 1).puzzle, :hard) is none
  expect Pasture.of(numbered(4, 1, level: :hard).puzzle, :gentle) is none
}

test "a pasture gives little away, and calls for the threshold" {
  width: Width = each(4, 5, 6, 7)
  puzzle = numbered(width, each(1..=12)).puzzle
  var notes = first_notes(puzzle)
  expect follow_hints(puzzle, edit notes, :gentle).any(hint => hint is :force(_))
  expect puzzle.givens.count(given => given is not none) * 4 <= width * width
}

test "a blind search finds just the one answer" {
  pasture = numbered(each(4, 5), each(1..=10), level: each(Level.gentle, Level.hard))
  expect answers_after([], pasture.puzzle) == [pasture.answer]
}

// This knows nothing of hints or thresholds, and shares no code with the rules.
fn answers_after(start: [Int], puzzle: Puzzle) -> List<List<Int>> {
  (cell, width) = (start.size, puzzle.width)
  if cell == width * width { return [start] }

  var answers = List<List<Int>>()
  for value in 1..=width {
    if puzzle.givens[cell] is some(given) and given != value { continue }
    repeats = all_cells(width)[..cell].any(other => {
      start[other] == value and (other / width == cell / width or other % width == cell % width)
    })

    crust = start + [value]
    misses = puzzle.patches.any(patch => {
      patch.cells.max() == cell
        and patch.cells.map(at => crust[at]).sorted()[patch.cells.size / 2] != patch.hoofprint
    })

    if not repeats and not misses { answers.append(answers_after(crust, puzzle)) }
  }

  answers
}

test "whatever right notes the player has made, the hints go on to the end" (
  width: Width,
  number: u8,
  level: Level,
  steps: List<(u8, Threshold?)>,
  strikes: List<(u8, Threshold)>,
) {
  pasture = numbered(width, number, level: level)
  var notes = first_notes(pasture.puzzle)
  for (place, mark) in steps {
    cell = Int(place) % notes.size
    truth = pasture.answer[cell]
    if mark is some(threshold) {
      notes[cell] = notes[cell].marked(side_of(truth, threshold), threshold)
    } else {
      notes[cell].written = truth
    }
  }

  for (place, steps_on) in strikes {
    cell = Int(place) % notes.size
    notes[cell] = notes[cell].with_strike((pasture.answer[cell] + steps_on - 1) % 7 + 1, true)
  }

  follow_hints(pasture.puzzle, edit notes, level)
  expect notes.filter_map(note => note.written) == pasture.answer
}
