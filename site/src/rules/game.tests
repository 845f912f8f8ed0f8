import ./level { Level }
import ./pasture { numbered }

// The first small pasture gives the 4 in cell 1 and the 2 in cell 12. This is its answer.
//
//     1 4 3 2
//     3 2 1 4
//     4 3 2 1
//     2 1 4 3
fn first_game() -> Game { Game(numbered(4, 1)) }

test "a given cell can't be changed" (move: Move) {
  var game = first_game()
  game.play(1, move)
  expect game == first_game()
}

test "a number that the pasture doesn't have isn't written or struck" {
  var game = first_game()
  game.play(0, :write(each(0, 5)))
  game.play(0, :strike(each(0, 5)))
  expect game == first_game()
}

test "erasing takes the number first, and then the marks under it" {
  var game = first_game()
  game.play(0, :mark(:thinner, 2))
  game.play(0, :write(3))
  game.play(0, :erase)
  expect game.notes[0] == Note { most: 2 }
  game.play(0, :erase)
  expect game == first_game()
}

test "a written number hides strikes, and erasing takes them with the marks" {
  var game = first_game()
  for move in [Move.strike(3), :mark(:thinner, 3), :write(3), :strike(1)] { game.play(0, move) }
  expect game.options()[0] == [3]
  game.play(0, :erase)
  expect game.notes[0] == Note { most: 3, struck: [3] } and game.options()[0] == [1]
  game.play(0, :erase)
  expect game == first_game()
}

test "striking a number twice restores it, even one that wasn't an option" {
  var game = first_game()
  number = each(3, 4)
  game.play(0, :strike(number))
  expect game.notes[0].struck == [number]
  game.play(0, :strike(number))
  expect game == first_game()
}

test "a wrong number is pointed out first, then a wrong mark, and then a wrong strike alone" {
  var game = first_game()
  for move in [Move.strike(1), :strike(3), :mark(:thicker, 1), :write(2)] { game.play(6, move) }
  for mistake in [Mistake.number(2), :mark(:thicker), :strike(1)] {
    expect game.advice() == :rub_out(6, mistake)
    game.follow(:rub_out(6, mistake))
  }

  expect game.notes[6] == Note { struck: [3] }
}

test "a wrong strike under the right number is no mistake" {
  var game = first_game()
  game.play(0, :strike(1))
  game.play(0, :write(1))
  expect game.advice() is some(:deduce(_))
}

test "making the same mark twice takes it off" {
  var game = first_game()
  move = Move.mark(each(Side.thinner, Side.thicker), 2)
  game.play(0, move)
  expect game != first_game()
  game.play(0, move)
  expect game == first_game()
}

test "a wrong number or a wrong mark is pointed out before any hint" {
  var game = first_game()
  (move, mistake) = each(
    (Move.write(3), Mistake.number(3)),
    (Move.mark(:thicker, 2), Mistake.mark(:thicker)),
    (Move.mark(:thinner, 1), Mistake.mark(:thinner)),
  )
  game.play(10, move)
  expect game.advice() == :rub_out(10, mistake)
}

test "following the advice wins, whatever was played before" (
  width: Width,
  number: u8,
  level: Level,
  moves: List<(u8, Move)>,
) {
  var game = Game(numbered(width, number, level: level))
  for (place, move) in moves { game.play(Int(place) % game.notes.size, move) }
  while game.advice() is some(advice) {
    expect not game.is_won()
    game.follow(advice)
  }

  expect game.is_won()
}

test "notes that can't be this pasture's aren't restored" {
  var game = first_game()
  game.restore(List.filled(each(0, 16, 25), Note {}))
  game.restore(game.notes.map(note => Note { written: note.written else 9 }))
  expect game == first_game()
}

test "the herd digs at the 1s" { expect first_game().digging_spots() == [0, 6, 11, 13] }
