import ./median { Threshold, side_of }

// People's saved games and links name a pasture by its number, so these mustn't change.
test "a number always gives the same pasture" {
  expect numbered(4, 1).answer == [1, 4, 3, 2, 3, 2, 1, 4, 4, 3, 2, 1, 2, 1, 4, 3]
  expect numbered(5, 1).puzzle.patches.map(patch => patch.hoofprint) == [4, 3, 3, 3, 2, 3, 4]
  expect numbered(7, 3).answer[..7] == [6, 5, 7, 2, 1, 4, 3]
}

test "a pasture gives little away, and calls for the threshold" {
  width: Width = each(4, 5, 6, 7)
  puzzle = numbered(width, each(1..=12)).puzzle
  var notes = first_notes(puzzle)
  expect follow_hints(puzzle, edit notes).any(hint => hint is :force(_))
  expect puzzle.givens.count(given => given is not none) * 4 <= width * width
}

test "a blind search finds just the one answer" {
  pasture = numbered(each(4, 5), each(1..=10))
  expect answers_after([], pasture.puzzle) == [pasture.answer]
}

// This knows nothing of hints or thresholds, and shares no code with the rules.
fn answers_after(start: [Int], puzzle: Puzzle) -> List<List<Int>> {
  (cell, width) = (start.size, puzzle.width)
  if cell == width * width { return [start] }

  var answers = List<List<Int>>()
  for value in 1..=width {
    if puzzle.givens[cell] is some(given) and given != value { continue }
    repeats = all_cells(width)[..cell].any(other => {
      start[other] == value and (other / width == cell / width or other % width == cell % width)
    })

    crust = start + [value]
    misses = puzzle.patches.any(patch => {
      patch.cells.max() == cell
        and patch.cells.map(at => crust[at]).sorted()[patch.cells.size / 2] != patch.hoofprint
    })

    if not repeats and not misses { answers.append(answers_after(crust, puzzle)) }
  }

  answers
}

test "whatever right notes the player has made, the hints go on to the end" (
  number: u8,
  steps: List<(u8, Threshold?)>,
) {
  pasture = numbered(5, number)
  var notes = first_notes(pasture.puzzle)
  for (place, mark) in steps {
    cell = Int(place) % notes.size
    truth = pasture.answer[cell]
    if mark is some(threshold) {
      notes[cell] = notes[cell].marked(side_of(truth, threshold), threshold)
    } else {
      notes[cell].written = truth
    }
  }

  follow_hints(pasture.puzzle, edit notes)
  expect notes.filter_map(note => note.written) == pasture.answer
}
