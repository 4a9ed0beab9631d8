// The land that a region is left with, once those that were drawn on it are cut out. Picks, borders
// and shapes all go by this. enclaves.stet works it out, and it's never saved.
import ./geometry { Bounds, Edge, Point, Ring }
import ./region { Island, Region, Seam, bounds_of }

// What cutting leaves of an island. `is_lost` says that all of it is another region's.
pub data Cut { island: Island, is_lost: Bool = false }

// The name and the seams are its region's. `inner_shores` has the holes in which another region can
// sit and so border it.
pub type Land {
  pub readonly name: Text,
  pub readonly islands: List<Island>,
  pub readonly inner_shores: List<Ring>,
  pub readonly seams: List<Seam>,
} where islands.size >= 1
  claim every ring in @inner_shores {
    any island in @islands { island.holes.has(ring) }
  }

pub fn Land.new(region: Region, cuts: [Cut]) -> Land {
  Land {
    name: region.name,
    islands: cuts.map(cut => cut.island),
    inner_shores: cuts.flat_map(cut => if cut.is_lost { [] } else { cut.island.holes }),
    seams: region.seams,
  }
}

pub fn Land.holds(self, point: Point) -> Bool { @islands.any(island => island.holds(point)) }

pub fn Land.rings(self) -> List<Ring> {
  claim every island in @islands {
    result.has(island.shore) and every hole in island.holes { result.has(hole) }
  }

  @islands.flat_map(island => island.rings())
}

pub fn Land.edges(self) -> List<Edge> { @islands.flat_map(island => island.edges()) }

// Like `Island.area`, this is too low where holes overlap.
pub fn Land.area(self) -> F64 { @islands.sum(island => island.area()) }

pub fn Land.bounds(self) -> Bounds { bounds_of(@islands) }

pub fn Land.mainland(self) -> Island {
  @islands.max_by(island => island.area()) else panic("a region has at least one island")
}

pub fn Land.distance(self, point: Point) -> F64 {
  // It's to the nearest shore of any of its islands or lakes.
  claim result >= 0.0 and any ring in @rings() { result == ring.distance(point) }
  claim every ring in @rings() { result <= ring.distance(point) }

  @rings().map(ring => ring.distance(point)).min() else F64.infinity()
}

// The region that a click counts for. A click in the water counts for the nearest shore within
// `reach`, so that a speck of an island can be hit.
pub fn clicked(lands: [Land], point: Point, reach: F64) -> Int? {
  claim if result is some(index) { 0 <= index < lands.size }

  // A click on any island counts for a region that has land there.
  claim every land in lands {
    every island in land.islands {
      if island.holds(point) { result is some(index) and lands[index].holds(point) }
    }
  }

  // Off the land, it counts for the nearest shore, and for nothing only if none is within reach.
  claim if every land in lands { not land.holds(point) } {
    if result is some(index) {
      gap = lands[index].distance(point)
      gap <= reach and every land in lands { gap <= land.distance(point) }
    } else {
      not any land in lands { land.distance(point) <= reach }
    }
  }

  if lands.find_last_where(land => land.holds(point)) is some(index) { return index }
  nearest = try lands.find_min_by(land => land.distance(point))
  if lands[nearest].distance(point) <= reach { nearest } else { none }
}
