// How the page puts things into words.
import ./rules/grid { Cell, Width }

pub fn cell_name(cell: Cell, width: Width) -> Text {
  "row {cell / width + 1}, column {cell % width + 1}"
}

pub fn options(numbers: [Int]) -> Text {
  if numbers.is_empty() { return "nothing fits" }
  "could be {numbers.map(number => "{number}").join(" ")}"
}
