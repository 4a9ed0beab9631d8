// A region's shape with its place and size left out, and how alike two such shapes are.
import math
import ./region { Island, Region }

// The mainland and the islands near it. With a distant colony too, the rest would be a speck.
pub fn silhouette_of(region: Region) -> Region {
  islands = region.islands.sorted_by(island => -island.area())
  var kept = Region { name: region.name, islands: [islands[0]] }
  var bounds = kept.bounds()
  for island in islands[1..] {
    if not island.shore.bounds().is_near(bounds, bounds.span() / 2) { continue }
    kept.islands.push(island)
    bounds = kept.bounds()
  }

  kept
}

const grid_size = 64

// Every shape is scaled to the area of a square that's this many cells wide.
const body_size = 16.0

// The cells that a shape covers, once it's centered on a grid. North stays up, as it does in a
// student's memory.
pub type Footprint { cells: List<Int>, is_covered: List<Bool> }

pub fn Footprint.new(islands: [Island]) -> Footprint {
  cell_size = islands.sum(island => island.area()).sqrt() / body_size
  (center_x, center_y) = center_of_mass(islands)
  half = F64(grid_size - 1) / 2.0
  var is_covered = List.filled(grid_size * grid_size, false), cells = List<Int>()
  for row in 0..grid_size {
    runs = islands.flat_map(island => island.runs(center_y + (F64(row) - half) * cell_size))
    for column in 0..grid_size {
      x = center_x + (F64(column) - half) * cell_size
      if not runs.any(((west, east)) => west <= x < east) { continue }
      is_covered[row * grid_size + column] = true
      cells.push(row * grid_size + column)
    }
  }

  Footprint { cells, is_covered }
}

fn center_of_mass(islands: [Island]) -> (F64, F64) {
  var x = 0.0, y = 0.0, mass = 0.0
  for island in islands {
    for ring in island.rings() {
      direction = ring.signed_area().sign() * if ring == island.shore { 1.0 } else { -1.0 }
      for edge in ring.edges() {
        weight = direction * F64(edge.from.x * edge.to.y - edge.to.x * edge.from.y)
        x += weight * F64(edge.from.x + edge.to.x) / 3.0
        y += weight * F64(edge.from.y + edge.to.y) / 3.0
        mass += weight
      }
    }
  }

  (x / mass, y / mass)
}

// Its likeness to a disc of the same area.
fn Footprint.roundness(self) -> Int {
  disc_area = body_size * body_size
  half = F64(grid_size - 1) / 2.0
  both = F64(@cells.count(cell => {
    (across, down) = (F64(cell % grid_size) - half, F64(cell / grid_size) - half)
    math.pi * (across * across + down * down) <= disc_area
  }))

  (100.0 * both / (F64(@cells.size) + disc_area - both)).to_int_clamped(0, 100)
}

// Any two blobs overlap well, and any two thin shapes badly. So lookalikes have to be clearly more
// like each other than they are like a disc.
pub fn Footprint.resembles(self, other: Footprint) -> Bool {
  by_chance = (@roundness() + other.roundness()) / 2
  @likeness(other) >= (by_chance + (100 - by_chance) / 4).clamp(50, 80)
}

// Of the cells that either shape covers, the percentage that both do.
pub fn Footprint.likeness(self, other: Footprint) -> Int {
  both = @cells.count(cell => other.is_covered[cell])
  either = @cells.size + other.cells.size - both
  if either == 0 { 0 } else { both * 100 / either }
}
