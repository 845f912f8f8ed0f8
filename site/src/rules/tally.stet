// The count that the player reasons by: how a patch's cells fall on either side of a threshold.
import ./grid { Cell }
import ./median { Side, Threshold, few_lie_across, median, side_of }
import ./notes { Note, all_options, is_true_to, options_hold_the_truth, tint }
import ./puzzle { Patch, Puzzle }

// `side` is the hoofprint's own side of the threshold. `across` has the cells that are known to be
// on the other side, where there's room for no more than `room` of them.
pub data Tally { side: Side, room: Int, across: List<Cell>, undecided: List<Cell> }

pub fn count_up(patch: Patch, options: [List<Int>], threshold: Threshold) -> Tally {
  require every cell in patch.cells { 0 <= cell < options.size }
  claim never panics

  side = side_of(patch.hoofprint, threshold)
  Tally {
    side,
    room: patch.room(),
    across: patch.cells.filter(cell => tint(options[cell], threshold) == side.opposite()),
    undecided: patch.cells.filter(cell => tint(options[cell], threshold) is none),
  }
}

pub fn Tally.room_left(self) -> Int { @room - @across.size }

// The patch's tints as they'd fall if it were sorted, with the undecided ones between the others.
pub fn sorted_tints(patch: Patch, options: [List<Int>], threshold: Threshold) -> List<Side?> {
  tints = patch.cells.map(cell => tint(options[cell], threshold))
  tints.filter(it => it == :thinner)
    + tints.filter(it => it is none)
    + tints.filter(it => it == :thicker)
}

// Whether every cell's real thickness is among its options.
pub spec fn holds_truth(options: [List<Int>], crust: [Int]) -> Bool {
  options.size == crust.size and every cell in 0..crust.size { options[cell].has(crust[cell]) }
}

pub proof fn all_options_hold_the_truth(puzzle: Puzzle, notes: [Note], crust: [Int]) {
  require is_true_to(notes, puzzle, crust)
  claim holds_truth(all_options(notes, puzzle.width), crust)

  spec options = all_options(notes, puzzle.width)
  prove every cell in 0..crust.size { options[cell].has(crust[cell]) } by {
    options_hold_the_truth(puzzle, notes, crust, cell)
  }
}

// Once a patch has no room left across the threshold, its undecided cells really are on the
// hoofprint's side.
pub proof fn no_room_decides(
  patch: Patch,
  options: [List<Int>],
  crust: [Int],
  threshold: Threshold,
  cell: Cell,
) {
  require holds_truth(options, crust), every other in patch.cells { 0 <= other < crust.size }
  require patch.median_in(crust) == patch.hoofprint
  require count_up(patch, options, threshold).room_left() <= 0
  require count_up(patch, options, threshold).undecided.has(cell)
  claim side_of(crust[cell], threshold) == side_of(patch.hoofprint, threshold)

  few_lie_across(patch.cells.map(other => crust[other]), threshold)
  count_strays(patch.cells, options, crust, threshold, side_of(patch.hoofprint, threshold), cell)
}

// A patch that has room for one more across the threshold can't have two more.
pub proof fn last_room_decides(
  patch: Patch,
  options: [List<Int>],
  crust: [Int],
  threshold: Threshold,
  taker: Cell,
  cell: Cell,
) {
  spec counted = count_up(patch, options, threshold)

  require holds_truth(options, crust), every other in patch.cells { 0 <= other < crust.size }
  require patch.median_in(crust) == patch.hoofprint
  require counted.room_left() == 1, counted.undecided.has(taker), counted.undecided.has(cell)
  require taker != cell, side_of(crust[taker], threshold) != counted.side

  claim side_of(crust[cell], threshold) == counted.side

  few_lie_across(patch.cells.map(other => crust[other]), threshold)
  count_two_strays(patch.cells, options, crust, threshold, counted.side, taker, cell)
}

// While every cell's real thickness is among its options, a patch never has too many across.
pub proof fn never_overflows(
  patch: Patch,
  options: [List<Int>],
  crust: [Int],
  threshold: Threshold,
) {
  require holds_truth(options, crust), every other in patch.cells { 0 <= other < crust.size }
  require patch.median_in(crust) == patch.hoofprint
  claim count_up(patch, options, threshold).room_left() >= 0

  few_lie_across(patch.cells.map(other => crust[other]), threshold)
  count_strays(patch.cells, options, crust, threshold, side_of(patch.hoofprint, threshold), 0)
}

// The cells that are really across include all that are known to be, and `stray` too if it's across
// without being known.
proof fn count_strays(
  cells: [Cell],
  options: [List<Int>],
  crust: [Int],
  threshold: Threshold,
  side: Side,
  stray: Cell,
) {
  require holds_truth(options, crust), every cell in cells { 0 <= cell < crust.size }

  spec known = cells.count(cell => tint(options[cell], threshold) == side.opposite())
  spec real = cells.count(cell => side_of(crust[cell], threshold) != side)
  claim known <= real
  claim if cells.has(stray)
      and tint(options[stray], threshold) is none
      and side_of(crust[stray], threshold) != side {
    known < real
  }

  if cells.size > 0 {
    count_strays(cells[1..], options, crust, threshold, side, stray)
  }
}

proof fn count_two_strays(
  cells: [Cell],
  options: [List<Int>],
  crust: [Int],
  threshold: Threshold,
  side: Side,
  one: Cell,
  other: Cell,
) {
  require holds_truth(options, crust), every cell in cells { 0 <= cell < crust.size }

  spec known = cells.count(cell => tint(options[cell], threshold) == side.opposite())
  spec real = cells.count(cell => side_of(crust[cell], threshold) != side)
  claim if one != other
      and cells.has(one)
      and cells.has(other)
      and tint(options[one], threshold) is none
      and tint(options[other], threshold) is none
      and side_of(crust[one], threshold) != side
      and side_of(crust[other], threshold) != side {
    known + 2 <= real
  }

  if cells.size > 0 {
    count_two_strays(cells[1..], options, crust, threshold, side, one, other)
  }
}
