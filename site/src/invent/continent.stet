// Invents a continent. The same seed always gives the same one.
import random
import extra/perlin
import ../map/geometry { Point, Ring, sheet_height, sheet_width }
import ../map/region { OutlineMap, Region, nest }
import ./hexes { Hex, lattice_height, lattice_width, outlines }
import ./names { invent_names }
import ./territories { territories }

const points_per_side = 5

pub fn invent_continent(seed: Int) -> OutlineMap {
  var rng = random.new(seed)
  loops = territories(edit rng).map(cells => outlines(cells))
  names = invent_names(loops.size + 1, edit rng)
  terrain = Terrain { corners: rounded_corners(loops.flatten()), seed: rng.next() }
  regions = List.filled_by(loops.size, index => Region {
    name: names[index],
    islands: nest(loops[index].filter_map(corners => terrain.ring(corners))),
  })

  OutlineMap { title: "Greater {names[loops.size]}", regions }
}

data Spot { x: F64, y: F64 }
Spot is vector

fn on_sheet(hex: Hex) -> Spot {
  Spot {
    x: F64(hex.x * sheet_width / lattice_width),
    y: F64(hex.y * sheet_height / lattice_height),
  }
}

// Pulls each corner toward those that it's joined to, which hides the honeycomb's zigzag.
fn rounded_corners(loops: [List<Hex>]) -> Map<Hex, Spot> {
  var joined = Map<Hex, List<Hex>>()
  for corners in loops {
    for index, corner in corners {
      next = corners[(index + 1) % corners.size]
      joined.get_or_insert(corner, []).push_unique(next)
      joined.get_or_insert(next, []).push_unique(corner)
    }
  }

  var spots = Map<Hex, Spot>()
  for corner, others in joined {
    var spot = on_sheet(corner) / 2.0
    for other in others { spot += on_sheet(other) / F64(2 * others.size) }
    spots[corner] = spot
  }

  spots
}

// Where a point ends up depends only on where it began, so both sides of a border bend alike.
type Terrain { corners: Map<Hex, Spot>, seed: u64 }

fn Terrain.ring(self, corners: [Hex]) -> Ring? {
  var points = List<Point>()
  for index, corner in corners {
    (from, to) = (@corners[corner], @corners[corners[(index + 1) % corners.size]])
    for step in 0..points_per_side {
      share = F64(step) / F64(points_per_side)
      points.push(@roughen(from * (1.0 - share) + to * share))
    }
  }

  Ring.through(points)
}

fn Terrain.roughen(self, spot: Spot) -> Point {
  noise = perlin.Noise { grid_spacing: 400.0, seed: @seed, octaves: 4 }
  (across, down) = (noise.sample(spot.x, spot.y), noise.sample(-spot.y, spot.x))
  Point.nearest(spot.x + 85.0 * across, spot.y + 85.0 * down)
}
