// The honeycomb on which a continent is invented. A cell's middle and its corners are all on one
// lattice, where cells are 2 apart along a row, and rows are 3 apart.
pub const lattice_width = 68
pub const lattice_height = 81

pub data Hex { x: Int, y: Int }

pub fn Hex.plus(self, step: (Int, Int)) -> Hex { Hex { x: @x + step.0, y: @y + step.1 } }

// The distance in cells.
pub fn Hex.distance(self, other: Hex) -> F64 {
  (F64(other.x - @x) / 2.0).hypot(F64(other.y - @y) / 12.0.sqrt())
}

// These go clockwise. The side from a corner to the next faces the neighbor with the same index.
const corner_steps = [(0, -2), (1, -1), (1, 1), (0, 2), (-1, 1), (-1, -1)]
const neighbor_steps = [(1, -3), (2, 0), (1, 3), (-1, 3), (-2, 0), (-1, -3)]

pub fn Hex.neighbors(self) -> List<Hex> { neighbor_steps.map(step => @plus(step)) }

pub fn all_cells() -> List<Hex> {
  var cells = List<Hex>()
  for y in 0..=lattice_height by 3 {
    for x in y % 2..=lattice_width by 2 { cells.push(Hex { x, y }) }
  }

  cells
}

// The loops of corners that go around these cells, and around any holes among them.
pub fn outlines(cells: [Hex]) -> List<List<Hex>> {
  var next_corner = Map<Hex, Hex>()
  for cell in cells {
    for side, neighbor in cell.neighbors() {
      if cells.has(neighbor) { continue }
      next_corner[cell.plus(corner_steps[side])] = cell.plus(corner_steps[(side + 1) % 6])
    }
  }

  var loops = List<List<Hex>>()
  for start in next_corner.keys() {
    var corners = List<Hex>(), corner = start
    while next_corner.swap_remove(corner) is some(next) {
      corners.push(corner)
      corner = next
    }

    if not corners.is_empty() { loops.push(corners) }
  }

  loops
}
