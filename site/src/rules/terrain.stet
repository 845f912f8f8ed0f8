// The random parts of a new puzzle: the crust itself, and the outlines of its patches.
import random { Rng }
import ./grid { Cell, Width, column_of, row_of, step_from, thicknesses }

// A thickness for each cell, such that each row and column holds every thickness once.
pub fn random_crust(width: Width, edit rng: Rng) -> List<Int> {
  var crust = List<Int>()
  if not fill_rest(edit crust, width, edit rng) { panic("an empty square can always be filled") }
  crust
}

// Returns false, with `crust` as it was, if the remaining cells can't be filled.
fn fill_rest(edit crust: List<Int>, width: Width, edit rng: Rng) -> Bool {
  cell = crust.size
  if cell == width * width { return true }

  crossing = row_of(cell, width).cells(width) + column_of(cell, width).cells(width)
  var choices = thicknesses(width)
  choices.retain(choice => not crossing.any(other => other < cell and crust[other] == choice))
  rng.shuffle(edit choices)
  for choice in choices {
    crust.push(choice)
    if fill_rest(edit crust, width, edit rng) { return true }
    crust.truncate(cell)
  }

  false
}

// Bent patches are the interesting ones, since a thickness can repeat in them. A straight patch of
// five says next to nothing.
pub fn random_outlines(width: Width, edit rng: Rng) -> List<List<Cell>> {
  loop {
    outlines = cut_walk(width, edit rng)
    straight = outlines.filter(cells => is_straight(cells, width))
    if straight.size * 3 <= outlines.size and straight.all(cells => cells.size == 3) {
      return outlines
    }
  }
}

fn is_straight(cells: [Cell], width: Width) -> Bool {
  cells.all(cell => row_of(cell, width) == row_of(cells[0], width))
    or cells.all(cell => column_of(cell, width) == column_of(cells[0], width))
}

// Cuts a walk over the whole grid into lengths of three and five. That way every patch is in one
// piece, and no cell is left over.
fn cut_walk(width: Width, edit rng: Rng) -> List<List<Cell>> {
  walk = random_walk(width, edit rng)
  var lengths = patch_lengths(width)
  rng.shuffle(edit lengths)

  var outlines = List<List<Cell>>(), start = 0
  for length in lengths {
    outlines.push(walk[start..start + length].sorted())
    start += length
  }

  outlines
}

// Most patches have three cells, since those say the most.
fn patch_lengths(width: Width) -> List<Int> {
  fives = if width == 6 { 3 } else { 2 }
  List.filled(fives, 5) + List.filled((width * width - 5 * fives) / 3, 3)
}

// A walk that visits each cell once. It starts as a zigzag, and is tangled by joining its first
// cell to a neighbor, and turning round the part between them.
fn random_walk(width: Width, edit rng: Rng) -> List<Cell> {
  var walk = List<Cell>()
  for index in 0..width {
    row = grid.Line { direction: :row, index }.cells(width)
    walk.append(if index % 2 == 0 { row } else { row.reversed() })
  }

  for _ in 0..walk.size * 10 {
    if rng.chance(0.5) { walk.reverse() }
    (down, across) = [(0, 1), (1, 0), (0, -1), (-1, 0)][rng.below(4)]
    neighbor = step_from(walk[0], down, across, width) else continue
    position = walk.find(neighbor) else panic("the walk visits every cell")
    walk[..position].reverse()
  }

  walk
}
