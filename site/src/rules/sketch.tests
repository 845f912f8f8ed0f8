// Pastures written out in full, one of each size. A grid is written a row at a time, with a space
// between the rows and a dot for a cell that has nothing.
import ./grid { Cell, Width }
import ./pasture { Pasture }
import ./puzzle { Patch, Puzzle }

// Patches are lettered in reading order, and a hoofprint stands in its patch's first cell.
pub data Sketch { patches: Text, hoofprints: Text, givens: Text, answer: Text }

// These are the pastures 4-1, 5-12, 6-12 and 7-1. Between them they have every number as a
// hoofprint, and every number as a given.
pub table pinned_number(width: Int) -> Int {
  5 or 6 => 12
  else   => 1
}

pub fn pinned(width: Width) -> Sketch {
  match width {
    4 => Sketch {
      patches: "aaab aabb ccdd cddd",
      hoofprints: "3..2 .... 3.2. ....",
      givens: ".4.. .... .... 2...",
      answer: "1432 3214 4321 2143",
    }
    5 => Sketch {
      patches: "aaaab accbb dceee dfeeg dffgg",
      hoofprints: "3...2 .3... 4.3.. .2..3 .....",
      givens: "..... ..5.. .23.. ....2 .....",
      answer: "25431 13524 42315 34152 51243",
    }
    6 => Sketch {
      patches: "aabbcc dabeec dffegg dffhgi jjfhhi jjjiii",
      hoofprints: "3.4.1. 2..5.. .4..3. ...2.4 5..... ......",
      givens: ".6.... 4...5. ....6. ...... ..4... .5....",
      answer: "362415 426351 143562 215634 534126 651243",
    }
    else => Sketch {
      patches: "abbbccd aeebbcd aefffgd hiiiggj hhklljj mkklnoo mmllnno",
      hoofprints: "45..4.5 .2..... ..6..6. 24....3 ..62... 7...54. .......",
      givens: ".....2. ....7.. ....3.. 1...... ....... ....... 3..6...",
      answer: "6351427 4125763 2467315 1543672 5274136 7632541 3716254",
    }
  }
}

// No gentle hint applies to this board at the start.
pub const confined_board = Sketch {
  patches: "aaaa abcc bbcd bbdd",
  hoofprints: "3... .32. ...2 ....",
  givens: ".... .1.. 4.1. ....",
  answer: "1243 3124 4312 2431",
}

// Nor to this one, where nothing is confined either.
pub const spoken_for_board = Sketch { ..pinned(4), givens: ".4.. .... 4..1 ...." }

pub fn draw_grid(width: Int, symbol: fn(Cell) -> Text) -> Text {
  var rows = List<Text>()
  for row in 0..width {
    rows.push(List.filled_by(width, column => symbol(row * width + column)).join(""))
  }

  rows.join(" ")
}

pub fn letter(index: Int) -> Text { "{Char(u8('a') + u8(index))}" }

pub fn sketch_of(pasture: Pasture) -> Sketch {
  (width, givens) = (pasture.puzzle.width, pasture.puzzle.givens)
  patches = pasture.puzzle.patches.sorted_by(patch => patch.cells.min() else 0)
  Sketch {
    patches: draw_grid(width, cell => {
      letter(patches.find_where(patch => patch.cells.has(cell)) else panic("it's in no patch"))
    }),
    hoofprints: draw_grid(width, cell => {
      patch = patches.first_where(it => it.cells.min() == cell) else return "."
      "{patch.hoofprint}"
    }),
    givens: draw_grid(width, cell => if givens[cell] is some(given) { "{given}" } else { "." }),
    answer: draw_grid(width, cell => "{pasture.answer[cell]}"),
  }
}

pub fn puzzle_of(sketch: Sketch) -> Puzzle {
  (width, letters) = (Width(sketch.patches.words().list().size), symbols(sketch.patches))
  var patches = List<Patch>()
  for first, symbol in symbols(sketch.hoofprints) {
    hoofprint = symbol.to_int() else continue
    cells = grid.all_cells(width).filter(cell => letters[cell] == letters[first])
    patches.push(Patch { cells, hoofprint })
  }

  Puzzle { width, patches, givens: symbols(sketch.givens).map(symbol => symbol.to_int()) }
}

// A grid's symbols, with one for each cell.
pub fn symbols(grid: Str) -> List<Text> { grid.replace(" ", "").bytes.map(byte => "{Char(byte)}") }
