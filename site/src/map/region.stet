// A map as it was pasted, traced or invented, which is also how it's saved. land.stet has what's
// left of each region once the others are cut out of it.
import json { Json }
import ./geometry { Bounds, Edge, Point, Ring, rounding, touch_margin }
import ./runs { edges_near, runs_of }

// One piece of land. A hole in it is a lake, or another region's enclave.
pub data Island is Json { shore: Ring, holes: List<Ring> = [] }

pub fn Island.holds(self, point: Point) -> Bool {
  @shore.encloses(point) and not @holes.any(hole => hole.encloses(point))
}

pub fn Island.rings(self) -> List<Ring> {
  claim result.has(@shore) and every hole in @holes { result.has(hole) }

  [@shore].list() + @holes
}

// The edges of its land. Where a hole runs along the shore or another hole, there's none between.
pub fn Island.edges(self) -> List<Edge> {
  rings = @rings()
  (edges, bounds) = (rings.map(ring => ring.edges()), rings.map(ring => ring.bounds()))
  var kept = List<Edge>()
  for ring, ours in edges {
    var nearby = List<Edge>()
    for other, theirs in edges {
      if other == ring or not bounds[other].is_near(bounds[ring], touch_margin) { continue }
      nearby.append(edges_near(theirs, bounds[ring], touch_margin))
    }

    kept.append(if nearby.is_empty() { ours } else { uncovered(ours, nearby) })
  }

  kept
}

// The parts of `edges` that none of `covers` runs along.
fn uncovered(edges: [Edge], covers: [Edge]) -> List<Edge> {
  var kept = List<Edge>()
  for run in runs_of(edges) {
    nearby = edges_near(covers, run.bounds, touch_margin)
    for edge in run.edges { kept.append(edge.without(nearby)) }
  }

  kept
}

// Where holes overlap, this takes their common part away twice, so it's too low and may be
// negative. It's never too high. `dry_area` allows for that.
pub fn Island.area(self) -> F64 { @shore.area() - @holes.sum(hole => hole.area()) }

// The area that's in none of its holes, however they overlap. It's added up a row at a time, which
// is far slower.
pub fn Island.dry_area(self) -> F64 {
  var rows = Map<Int, List<(F64, Int)>>()
  for index, ring in @rings() {
    for edge in ring.edges() {
      for y in min(edge.from.y, edge.to.y)..max(edge.from.y, edge.to.y) {
        rows.get_or_insert(y, []).push((edge.x_at(F64(y) + 0.5), index))
      }
    }
  }

  var area = 0.0
  for _, crossings in rows {
    var inside = Set<Int>(), west = 0.0
    for (x, ring) in crossings.sorted() {
      // The first ring is the shore.
      if inside.size == 1 and inside.has(0) { area += x - west }
      if inside.has(ring) { inside.swap_remove(ring) } else { inside.add(ring) }
      west = x
    }
  }

  area
}

// A speck is hardly wider than rounding, so rounding could explain any part of it. It's never taken
// to explain more than a tenth of an island's area.
pub fn most_rounded_off(area: F64) -> F64 { area / 10.0 }

// Whether its holes leave it nothing but what rounding explains.
pub fn Island.is_bare(self) -> Bool {
  if @holes.is_empty() { return false }
  length = @rings().sum(ring => ring.edges().sum(edge => edge.length()))
  @area() <= min(rounding * length, most_rounded_off(@shore.area())) and @edges().is_empty()
}

// The west and east ends of each run of land on the level line at height `y`.
pub fn Island.runs(self, y: F64) -> List<(F64, F64)> {
  ends = (@shore.crossings(y) + @holes.flat_map(hole => hole.crossings(y))).sorted()
  List.filled_by(ends.size / 2, run => (ends[2 * run], ends[2 * run + 1]))
}

// A point that's well inside. The middle of a crescent's bounds would be in the sea.
pub fn Island.heart(self) -> Point {
  bounds = @shore.bounds()
  var candidates = List<Point>()
  for tenth in 1..10 {
    y = F64(bounds.top + bounds.height() * tenth / 10)
    runs = @runs(y)
    (west, east) = runs.max_by(run => run.1 - run.0) else continue
    candidates.push(Point.nearest(((west + east) / 2.0).floor(), y))
  }

  rings = @rings()
  best = candidates.max_by(point => {
    room = rings.map(ring => ring.distance(point)).min() else 0.0
    room - point.distance(bounds.middle()) / 5.0
  })

  best else @shore.corners[0]
}

// A point that stands for its land. If it's too thin to hold its heart, that may be on whatever is
// beside it, so this is the corner of a unit square that its land passes through.
fn Island.sample(self) -> Point {
  heart = @heart()
  if @holds(heart) { return heart }
  bounds = @shore.bounds()
  y = F64((bounds.top + bounds.bottom) / 2)
  (west, east) = @runs(y + 0.5).max_by(run => run.1 - run.0) else return heart
  Point.nearest(((west + east) / 2.0).floor(), y)
}

// Whether the ring lies wholly on this island's land. It may touch the shore.
pub fn Island.surrounds(self, ring: Ring) -> Bool {
  @shore.bounds().covers(ring.bounds()) and @has_room_for(ring) and ring.area() < @shore.area()
}

// The same, for a ring that's known to be smaller and within this island's bounds.
pub fn Island.has_room_for(self, ring: Ring) -> Bool {
  if not @holds(Island { shore: ring }.sample()) { return false }

  // A hole may be too thin to hold its own heart.
  if @holes.any(hole => hole.has_corners_of(ring)) { return false }
  @shore.takes_in(ring.corners)
}

pub fn bounds_of(islands: [Island]) -> Bounds {
  Bounds.around(islands.flat_map(island => island.shore.corners))
}

// Sorts loose rings into islands, largest first. A ring that lies on an island is a hole in it.
pub fn nest(rings: [Ring]) -> List<Island> {
  // There may be thousands, so each one's bounds are taken just once.
  var placed = List<(Bounds, Island)>()
  for ring in rings.sorted_by(ring => -ring.area()) {
    bounds = ring.bounds()
    match placed.find_where(it => it.0.covers(bounds) and it.1.surrounds(ring)) {
      some(outer) => placed[outer].1.holes.push(ring)
      none => placed.push((bounds, Island { shore: ring }))
    }
  }

  placed.map(it => it.1)
}

// A short edge that two regions had in common as they were pasted. Each of them keeps it, since on
// the sheet it looks like a smeared corner, or is just a point. The number tells it from any other
// that was rounded to the same place.
pub data Seam is Json { number: Int, from: Point, to: Point }

pub fn Seam.edge(self) -> Edge { Edge { from: @from, to: @to } }

// A region as it was given, so others may be drawn on top of it.
pub data Region is Json { name: Text, islands: List<Island>, seams: List<Seam> = [] }
  where islands.size >= 1

pub fn Region.rings(self) -> List<Ring> { @islands.flat_map(island => island.rings()) }

pub fn Region.area(self) -> F64 { @islands.sum(island => island.area()) }

// With fewer, there would be nothing to tell apart.
pub const fewest_regions = 2

pub data OutlineMap is Json { title: Text, regions: List<Region> }

pub fn OutlineMap.new(title: Str, regions: List<Region>) -> OutlineMap {
  OutlineMap { title: if title.is_blank() { "Untitled map" } else { title.trim() }, regions }
}
