// Raises land on the honeycomb, and shares it out. Some territories are planted in pairs of the
// same shape, so that every continent has lookalikes to mix up.
import random { Rng }
import extra/perlin
import ./hexes { Hex, all_cells, lattice_height, lattice_width }

pub const territory_count = 16

const twin_pairs = 2
const twin_cells = 19
const islet_count = 5

pub fn territories(edit rng: Rng) -> List<List<Hex>> {
  land = raise_land(edit rng)
  var free = Set.of(land)
  var twins = List<List<Hex>>()
  for _ in 0..twin_pairs { twins.append(plant_twins(edit free, edit rng)) }

  capitals = choose_capitals(territory_count - twins.size, free, twins)
  for cell in capitals { free.swap_remove(cell) }
  var others = capitals.map(cell => [cell].list())
  spread(edit others, edit free, edit rng)
  add_islets(edit others, land, edit rng)
  twins + others
}

// This is 0 in the middle of the sheet, and 1 at the middle of each of its sides.
fn remoteness(cell: Hex) -> F64 {
  (F64(2 * cell.x) / F64(lattice_width) - 1.0).hypot(F64(2 * cell.y) / F64(lattice_height) - 1.0)
}

fn is_on_sheet(cell: Hex) -> Bool {
  4 <= cell.x <= lattice_width - 4 and 6 <= cell.y <= lattice_height - 6
}

fn raise_land(edit rng: Rng) -> List<Hex> {
  hills = perlin.Noise { grid_spacing: 30.0, seed: rng.next(), octaves: 2 }
  var cells = all_cells().filter(is_on_sheet)
  cells.sort_by(cell => remoteness(cell) + 0.42 * hills.sample(F64(cell.x), F64(cell.y) * 0.6))
  cells.truncate(cells.size * 55 / 100)
  cells
}

// Returns two far-apart territories of one shape, or nothing if there's no room for them.
fn plant_twins(edit free: Set<Hex>, edit rng: Rng) -> List<List<Hex>> {
  shape = wandering_shape(edit rng)
  var sites = all_cells().map(cell => shape.map(step => cell.plus((step.x, step.y))))
  sites.retain(site => site.all(cell => free.has(cell)))
  rng.shuffle(edit sites)
  for first in sites {
    second = sites.first_where(site => site[0].distance(first[0]) > 13.0) else continue
    for cell in first + second { free.swap_remove(cell) }
    return [first, second]
  }

  []
}

// The trail of a wide brush, which makes shapes that are more memorable than blobs.
fn wandering_shape(edit rng: Rng) -> List<Hex> {
  var shape = List<Hex>(), brush = Hex { x: 0, y: 0 }, heading = rng.below(6)
  while shape.size < twin_cells {
    for step in [(0, 0), (2, 0), (1, 3)] { shape.push_unique(brush.plus(step)) }
    heading = (heading + rng.between(-1, 1)).floor_mod(6)
    brush = brush.neighbors()[heading]
  }

  shape
}

// Each capital is the free cell with the most room around it.
fn choose_capitals(count: Int, free: Set<Hex>, twins: [List<Hex>]) -> List<Hex> {
  inland =
    all_cells().filter(cell => free.has(cell) and cell.neighbors().all(next => free.has(next)))
  var settled = twins.map(cells => cells[cells.size / 2])
  for _ in 0..count {
    settled.push(inland.max_by(cell => distance_to(settled, cell)) else break)
  }

  settled.split_off(twins.size)
}

fn distance_to(cells: [Hex], from: Hex) -> F64 {
  cells.map(cell => cell.distance(from)).min() else 0.0
}

// The territories take turns to claim a cell beside them. Land that none can reach becomes a lake.
fn spread(edit territories: List<List<Hex>>, edit free: Set<Hex>, edit rng: Rng) {
  loop {
    unclaimed = free.size
    for edit cells in territories {
      frontier = cells.flat_map(cell => cell.neighbors()).filter(cell => free.has(cell))
      claimed = rng.choice(frontier) else continue
      free.swap_remove(claimed)
      cells.push(claimed)
    }

    if free.size == unclaimed { return }
  }
}

fn add_islets(edit territories: List<List<Hex>>, land: [Hex], edit rng: Rng) {
  var shallows = all_cells().filter(cell => is_on_sheet(cell) and not land.has(cell))
  shallows.retain(cell => 1.9 < distance_to(land, cell) < 3.1)
  for _ in 0..islet_count {
    peak = rng.choice(shallows) else return
    slopes = peak.neighbors().filter(cell => shallows.has(cell))
    islet = [peak].list() + rng.sample(slopes, 2)
    owner = territories.find_min_by(cells => distance_to(cells, peak)) else return
    territories[owner].extend(islet)
    shallows.retain(cell => distance_to(islet, cell) > 1.9)
  }
}
