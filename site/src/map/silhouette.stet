// A region's shape with its place and size left out, and how alike two such shapes are.
import math
import ./borders { slack }
import ./geometry { Bounds, Edge }
import ./region { Island }
import ./runs { edges_near, runs_of }
import ./strips { mass_of }

// The mainland, the islands near it, any part that has a third of the land, and whatever touches
// those. With a small, distant colony too, the rest would be a speck.
pub fn silhouette_of(all: [Island]) -> List<Island> {
  if all.size == 1 { return all }

  // An island that was given twice is no more land.
  islands = Set.of(all).keys().sorted_by(island => -island.area())
  areas = islands.map(island => island.area())
  var is_kept = near_mainland(islands)
  if is_kept.has(false) {
    land = areas.sum()
    for part in joined_parts(islands) {
      if part.any(index => is_kept[index]) or 3.0 * part.sum(index => areas[index]) >= land {
        for index in part { is_kept[index] = true }
      }
    }
  }

  kept = List.filled_by(islands.size, index => index).filter(index => is_kept[index])
  kept.map(index => islands[index])
}

// Whether each island is near the first, or near the larger ones that are. They're in order of
// size.
fn near_mainland(islands: [Island]) -> List<Bool> {
  var around = islands[0].shore.bounds(), found = List<Bool>()
  for island in islands {
    bounds = island.shore.bounds()
    is_near = bounds.is_near(around, around.span() / 2)
    if is_near { around = Bounds.around(around.ends() + bounds.ends()) }
    found.push(is_near)
  }

  found
}

// Sorts the islands' indexes into parts, so that any two that touch are in one part.
fn joined_parts(islands: [Island]) -> List<List<Int>> {
  (edges, bounds) = (islands.map(it => it.edges()), islands.map(it => it.shore.bounds()))
  var is_placed = List.filled(islands.size, false), parts = List<List<Int>>()
  for first in 0..islands.size {
    if is_placed[first] { continue }
    is_placed[first] = true
    var part: List<Int> = [first], waiting: List<Int> = [first]
    while waiting.pop() is some(index) {
      for other in first + 1..islands.size {
        if is_placed[other] or not bounds[index].is_near(bounds[other], slack) { continue }
        if not come_within_slack(edges[other], edges[index]) { continue }
        is_placed[other] = true
        part.push(other)
        waiting.push(other)
      }
    }

    parts.push(part)
  }

  parts
}

fn come_within_slack(ours: [Edge], theirs: [Edge]) -> Bool {
  runs_of(ours).any(run => {
    nearby = edges_near(theirs, run.bounds, slack)
    nearby.any(other => run.edges.any(edge => edge.distance(other) <= F64(slack)))
  })
}

// Every shape is scaled to the area of a square that's this many cells wide.
const body_size = 16.0

// A hairline is scaled down further, so that no island is more than this many cells long.
const most_cells_across = 256.0

// The cells that a shape covers, as (column, row), once it's centered on an endless grid. North
// stays up, as it does in a student's memory.
pub type Footprint { cells: Set<(Int, Int)> }

pub fn Footprint.new(islands: [Island]) -> Footprint {
  var cells = Set<(Int, Int)>()
  area = islands.sum(island => island.area())
  if area <= 0.0 { return Footprint { cells } }
  (center_x, center_y) = center_of_mass(islands) else return Footprint { cells }
  longest = islands.map(island => island.shore.bounds().span()).max() else 0
  cell_size = max(area.sqrt() / body_size, F64(longest) / most_cells_across)
  for island in islands {
    bounds = island.shore.bounds()
    (top, bottom) = (F64(bounds.top) - center_y, F64(bounds.bottom) - center_y)
    for row in first_cell(top, cell_size)..first_cell(bottom, cell_size) {
      for (west, east) in island.runs(center_y + (F64(row) + 0.5) * cell_size) {
        for column in first_cell(west - center_x, cell_size)..first_cell(
          east - center_x,
          cell_size,
        ) {
          cells.add((column, row))
        }
      }
    }
  }

  Footprint { cells }
}

// The first row or column whose middle is at least this far past the grid's center. A diagonal side
// can run right through a line of middles, and a float's error mustn't decide those.
fn first_cell(offset: F64, cell_size: F64) -> Int {
  (offset / cell_size - 0.500001).ceil().to_int()
    else panic("a shape that has an area has a center")
}

// It's none if they have no land.
fn center_of_mass(islands: [Island]) -> (F64, F64)? {
  var x = 0.0, y = 0.0, area = 0.0
  for island in islands {
    for index, ring in island.rings() {
      // The first ring is the shore.
      (mass, sign) = (mass_of(ring), if index == 0 { 1.0 } else { -1.0 })
      x += sign * mass.x
      y += sign * mass.y
      area += sign * mass.area
    }
  }

  if area > 0.0 { (x / area, y / area) } else { none }
}

// Its likeness to a disc of the same area.
fn Footprint.roundness(self) -> Int {
  disc_area = body_size * body_size
  both = F64(@cells.count(((column, row)) => {
    (across, down) = (F64(column) + 0.5, F64(row) + 0.5)
    math.pi * (across * across + down * down) <= disc_area
  }))

  (100.0 * both / (F64(@cells.size) + disc_area - both)).to_int_clamped(0, 100)
}

// Any two blobs overlap well, and any two thin shapes badly. So lookalikes have to be clearly more
// like each other than they are like a disc.
pub fn Footprint.resembles(self, other: Footprint) -> Bool {
  by_chance = (@roundness() + other.roundness()) / 2
  @likeness(other) >= (by_chance + (100 - by_chance) / 4).clamp(50, 80)
}

// Of the cells that either shape covers, the percentage that both do.
pub fn Footprint.likeness(self, other: Footprint) -> Int {
  both = @cells.count(cell => other.cells.has(cell))
  either = @cells.size + other.cells.size - both
  if either == 0 { 0 } else { both * 100 / either }
}
