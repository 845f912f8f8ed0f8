// Where cells and patches lie on the board, which is measured in hundredths of a cell.
import ../rules/grid { Cell, Width, step_from }

pub const cell_size = 100.0

pub data Point { x: F64, y: F64 }

pub fn top_left(cell: Cell, width: Width) -> Point {
  Point { x: F64(cell % width) * cell_size, y: F64(cell / width) * cell_size }
}

// One side of a cell. It starts at a crossing of the grid's lines, and runs clockwise round the
// cell.
data Edge { x: Int, y: Int, dx: Int, dy: Int }

// The corners of a group of cells in clockwise order, each moved `inset` toward the inside. The
// cells have to be in one piece, with no hole.
pub fn corners(cells: [Cell], width: Width, inset: F64) -> List<Point> {
  edges = cells.flat_map(cell => outer_edges(cell, cells, width))
  var found = List<Point>(), edge = edges[0]
  for _ in edges {
    (x, y) = (edge.x + edge.dx, edge.y + edge.dy)
    next = edges.first_where(it => it.x == x and it.y == y) else panic("the outline is closed")
    if (next.dx, next.dy) != (edge.dx, edge.dy) {
      // The inside is to the right of both edges.
      found.push(Point {
        x: F64(x) * cell_size - F64(edge.dy + next.dy) * inset,
        y: F64(y) * cell_size + F64(edge.dx + next.dx) * inset,
      })
    }

    edge = next
  }

  found
}

fn outer_edges(cell: Cell, cells: [Cell], width: Width) -> List<Edge> {
  (x, y) = (cell % width, cell / width)
  sides = [
    Edge { x, y, dx: 1, dy: 0 },
    Edge { x: x + 1, y, dx: 0, dy: 1 },
    Edge { x: x + 1, y: y + 1, dx: -1, dy: 0 },
    Edge { x, y: y + 1, dx: 0, dy: -1 },
  ]

  sides.filter(side => {
    beyond = step_from(cell, -side.dx, side.dy, width) else return true
    not cells.has(beyond)
  })
}

test "an L has six corners, and its inner one is moved inward too" {
  expect corners([0, 1, 4], 4, 5.0).map(point => (point.x, point.y))
    == [(195.0, 5.0), (195.0, 95.0), (95.0, 95.0), (95.0, 195.0), (5.0, 195.0), (5.0, 5.0)]
}

test "a straight patch has only four" { expect corners([7, 11, 15], 4, 0.0).size == 4 }
