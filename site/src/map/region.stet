// A region is a name and the pieces of land that belong to it.
import json { Json }
import ./geometry { Bounds, Edge, Point, Ring, rounding }

// One piece of land. A hole in it is a lake, or another region's enclave.
pub data Island is Json { shore: Ring, holes: List<Ring> = [] }

pub fn Island.holds(self, point: Point) -> Bool {
  @shore.encloses(point) and not @holes.any(hole => hole.encloses(point))
}

pub fn Island.rings(self) -> List<Ring> {
  claim result.has(@shore) and every hole in @holes { result.has(hole) }

  [@shore].list() + @holes
}

// The edges of its land. Where a hole runs along the shore or another hole, there's none between.
pub fn Island.edges(self) -> List<Edge> {
  rings = @rings()
  (edges, bounds) = (rings.map(ring => ring.edges()), rings.map(ring => ring.bounds()))
  var kept = List<Edge>()
  for ring, ours in edges {
    var nearby = List<Edge>()
    for other, theirs in edges {
      if other == ring or not bounds[other].is_near(bounds[ring], 1) { continue }
      nearby.append(theirs.filter(edge => edge.bounds().is_near(bounds[ring], 1)))
    }

    kept.append(if nearby.is_empty() { ours } else { uncovered(ours, nearby) })
  }

  kept
}

// A real ring has thousands of edges, so distant covers are passed over for a run at a time.
fn uncovered(edges: [Edge], covers: [Edge]) -> List<Edge> {
  var kept = List<Edge>()
  for run in edges.chunks(64) {
    bounds = Bounds.of_edges(run)
    nearby = covers.filter(cover => cover.bounds().is_near(bounds, 1))
    for edge in run { kept.append(edge.without(nearby)) }
  }

  kept
}

pub fn Island.area(self) -> F64 { @shore.area() - @holes.sum(hole => hole.area()) }

// Whether its holes leave it nothing but what rounding explains. A speck may have no edges either,
// but then it has most of its area.
pub fn Island.is_bare(self) -> Bool {
  if @holes.is_empty() { return false }
  length = @rings().sum(ring => ring.edges().sum(edge => edge.length()))
  @area() <= min(rounding * length, @shore.area() / 10.0) and @edges().is_empty()
}

// The west and east ends of each run of land on the level line at height `y`.
pub fn Island.runs(self, y: F64) -> List<(F64, F64)> {
  ends = (@shore.crossings(y) + @holes.flat_map(hole => hole.crossings(y))).sorted()
  List.filled_by(ends.size / 2, run => (ends[2 * run], ends[2 * run + 1]))
}

// A point that's well inside. The middle of a crescent's bounds would be in the sea.
pub fn Island.heart(self) -> Point {
  bounds = @shore.bounds()
  var candidates = List<Point>()
  for tenth in 1..10 {
    y = F64(bounds.top + bounds.height() * tenth / 10)
    runs = @runs(y)
    (west, east) = runs.max_by(run => run.1 - run.0) else continue
    candidates.push(Point.nearest(((west + east) / 2.0).floor(), y))
  }

  rings = @rings()
  best = candidates.max_by(point => {
    room = rings.map(ring => ring.distance(point)).min() else 0.0
    room - point.distance(bounds.middle()) / 5.0
  })

  best else @shore.corners[0]
}

// A point that stands for its land. If it's too thin to hold its heart, that may be on whatever is
// beside it, so this is the corner of a unit square that its land passes through.
fn Island.sample(self) -> Point {
  heart = @heart()
  if @holds(heart) { return heart }
  bounds = @shore.bounds()
  y = F64((bounds.top + bounds.bottom) / 2)
  (west, east) = @runs(y + 0.5).max_by(run => run.1 - run.0) else return heart
  Point.nearest(((west + east) / 2.0).floor(), y)
}

// Whether the ring lies wholly on this island's land. It may touch the shore.
pub fn Island.surrounds(self, ring: Ring) -> Bool {
  @shore.bounds().covers(ring.bounds()) and @has_room_for(ring) and ring.area() < @shore.area()
}

// The same, for a ring that's known to be smaller and within this island's bounds.
pub fn Island.has_room_for(self, ring: Ring) -> Bool {
  if not @holds(Island { shore: ring }.sample()) { return false }

  // A hole may be too thin to hold its own heart.
  if @holes.any(hole => hole.has_corners_of(ring)) { return false }
  @shore.takes_in(ring.corners)
}

// Sorts loose rings into islands, largest first. A ring that lies on an island is a hole in it.
pub fn nest(rings: [Ring]) -> List<Island> {
  var islands = List<Island>()
  for ring in rings.sorted_by(ring => -ring.area()) {
    match islands.find_where(island => island.surrounds(ring)) {
      some(outer) => islands[outer].holes.push(ring)
      none => islands.push(Island { shore: ring })
    }
  }

  islands
}

// A short edge that two regions had in common as they were pasted. Each of them keeps it, since on
// the sheet it looks like a smeared corner, or is just a point. The number tells it from any other
// that was rounded to the same place.
pub data Seam is Json { number: Int, from: Point, to: Point }

pub fn Seam.edge(self) -> Edge { Edge { from: @from, to: @to } }

pub data Region is Json { name: Text, islands: List<Island>, seams: List<Seam> = [] }
  where islands.size >= 1

pub fn Region.holds(self, point: Point) -> Bool { @islands.any(island => island.holds(point)) }

pub fn Region.rings(self) -> List<Ring> {
  claim every island in @islands {
    result.has(island.shore) and every hole in island.holes { result.has(hole) }
  }

  @islands.flat_map(island => island.rings())
}

pub fn Region.edges(self) -> List<Edge> { @islands.flat_map(island => island.edges()) }

pub fn Region.area(self) -> F64 { @islands.sum(island => island.area()) }

pub fn Region.bounds(self) -> Bounds {
  Bounds.around(@islands.flat_map(island => island.shore.corners))
}

pub fn Region.mainland(self) -> Island {
  @islands.max_by(island => island.area()) else panic("a region has at least one island")
}

pub fn Region.distance(self, point: Point) -> F64 {
  // It's to the nearest shore of any of its islands or lakes.
  claim result >= 0.0 and any ring in @rings() { result == ring.distance(point) }
  claim every ring in @rings() { result <= ring.distance(point) }

  @rings().map(ring => ring.distance(point)).min() else F64.infinity()
}

// With fewer, there would be nothing to tell apart.
pub const fewest_regions = 2

pub data OutlineMap is Json { title: Text, regions: List<Region> }

pub fn OutlineMap.new(title: Str, regions: List<Region>) -> OutlineMap {
  OutlineMap { title: if title.is_blank() { "Untitled map" } else { title.trim() }, regions }
}

// The region that a click counts for. A click in the water counts for the nearest shore within
// `reach`, so that a speck of an island can be hit.
pub fn clicked(regions: [Region], point: Point, reach: F64) -> Int? {
  claim if result is some(index) { 0 <= index < regions.size }

  // A click on any island counts for a region that has land there.
  claim every region in regions {
    every island in region.islands {
      if island.holds(point) { result is some(index) and regions[index].holds(point) }
    }
  }

  // Off the land, it counts for the nearest shore, and for nothing only if none is within reach.
  claim if every region in regions { not region.holds(point) } {
    if result is some(index) {
      gap = regions[index].distance(point)
      gap <= reach and every region in regions { gap <= region.distance(point) }
    } else {
      not any region in regions { region.distance(point) <= reach }
    }
  }

  if regions.find_last_where(region => region.holds(point)) is some(index) { return index }
  nearest = try regions.find_min_by(region => region.distance(point))
  if regions[nearest].distance(point) <= reach { nearest } else { none }
}
