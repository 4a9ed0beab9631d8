// Points, edges and rings. Every map is drawn on the same sheet, in whole units, so that a corner
// that two regions share is exactly the same point in both.
import json { Json }
import ./runs { edges_near, runs_of }
import ./strips { mass_of }

pub const sheet_width = 10_000
pub const sheet_height = 7000

// This is how far rounding to whole units can move a point off an edge.
pub const rounding = 1.5

// A point that touches an edge is within rounding of it. Points are whole units, so it's at most
// this far outside the edge's bounds.
pub const touch_margin = 1

pub type Across = Int where 0 <= it <= sheet_width
pub type Down = Int where 0 <= it <= sheet_height

pub data Point is Json { x: Across, y: Down }

pub fn Point.new(x: Across, y: Down) -> Point { Point { x, y } }

// The point of the sheet that's closest to this position, which may be off the sheet.
pub fn Point.nearest(x: F64, y: F64) -> Point {
  Point(x.round().to_int_clamped(0, sheet_width), y.round().to_int_clamped(0, sheet_height))
}

pub spec fn squared_distance(from: Point, to: Point) -> Int {
  (to.x - from.x) * (to.x - from.x) + (to.y - from.y) * (to.y - from.y)
}

pub fn Point.distance(self, other: Point) -> F64 {
  claim result >= 0.0
  claim (result * result - F64(squared_distance(self, other))).abs() <= 0.001

  (across, down) = (F64(other.x - @x), F64(other.y - @y))
  (across * across + down * down).sqrt()
}

pub data Edge { from: Point, to: Point }

pub fn Point.as_edge(self) -> Edge { Edge { from: self, to: self } }

pub fn Edge.across(self) -> Int { @to.x - @from.x }
pub fn Edge.down(self) -> Int { @to.y - @from.y }
pub fn Edge.length(self) -> F64 { @from.distance(@to) }

pub fn Edge.bounds(self) -> Bounds {
  Bounds {
    left: min(@from.x, @to.x),
    top: min(@from.y, @to.y),
    right: max(@from.x, @to.x),
    bottom: max(@from.y, @to.y),
  }
}

// How far the point is to one side of the edge's line, times the edge's length.
pub fn Edge.offset(self, point: Point) -> Int {
  @across() * (point.y - @from.y) - @down() * (point.x - @from.x)
}

// How far the point is along the edge's line, times the edge's length.
pub fn Edge.advance(self, point: Point) -> Int {
  @across() * (point.x - @from.x) + @down() * (point.y - @from.y)
}

pub fn Edge.closest_to(self, point: Point) -> Point {
  if @from == @to { return @from }
  @at((F64(@advance(point)) / F64(@advance(@to))).clamp(0.0, 1.0))
}

// The point that's this share of the way along.
pub fn Edge.at(self, share: F64) -> Point {
  Point.nearest(F64(@from.x) + share * F64(@across()), F64(@from.y) + share * F64(@down()))
}

// Where its line is at height `y`.
pub fn Edge.x_at(self, y: F64) -> F64 {
  F64(@from.x) + (y - F64(@from.y)) * F64(@across()) / F64(@down())
}

// The points that are this far to either side of its middle.
pub fn Edge.flanks(self, distance: F64) -> List<Point> {
  (x, y) = (F64(@from.x + @to.x) / 2.0, F64(@from.y + @to.y) / 2.0)
  [distance / @length(), -distance / @length()].map(share => {
    Point.nearest((x - share * F64(@down())).floor(), (y + share * F64(@across())).floor())
  })
}

// A point that was put on a slanting edge has been rounded, so it may be just off it.
pub fn Edge.touches(self, point: Point) -> Bool { @closest_to(point).distance(point) <= rounding }

// Whether each has an end on either side of the other.
pub fn Edge.crosses(self, other: Edge) -> Bool { @straddles(other) and other.straddles(self) }

fn Edge.straddles(self, line: Edge) -> Bool {
  (before, after) = (line.offset(@from), line.offset(@to))
  before < 0 < after or after < 0 < before
}

// Where the two cross or touch, unless they're in one line.
pub fn Edge.meeting(self, other: Edge) -> Point? {
  (before, after) = (other.offset(@from), other.offset(@to))
  if before == after or before * after > 0 or @offset(other.from) * @offset(other.to) > 0 {
    return none
  }

  @at(F64(before) / F64(before - after))
}

pub fn Edge.distance(self, other: Edge) -> F64 {
  if @crosses(other) { return 0.0 }
  min(@distance_of_ends(other), other.distance_of_ends(self))
}

fn Edge.distance_of_ends(self, other: Edge) -> F64 {
  min(other.closest_to(@from).distance(@from), other.closest_to(@to).distance(@to))
}

// Whether one edge of the outline touches both ends of this one, which may have no length.
pub fn Edge.is_part_of(self, outline: [Edge]) -> Bool {
  start = @from.as_edge().bounds()
  outline.any(
    edge => edge.bounds().is_near(start, touch_margin) and edge.touches(@from) and edge.touches(@to)
  )
}

// The parts of this edge that none of the others runs along.
pub fn Edge.without(self, others: [Edge]) -> List<Edge> {
  covered = others.filter_map(other => @part_along(other)).sorted_by(part => @advance(part.from))
  var parts = List<Edge>(), from = @from
  for part in covered {
    if @advance(from) < @advance(part.from) { parts.push(Edge { from, to: part.from }) }
    if @advance(from) < @advance(part.to) { from = part.to }
  }

  if @advance(from) < @advance(@to) { parts.push(Edge { from, to: @to }) }
  parts
}

fn Edge.part_along(self, other: Edge) -> Edge? {
  if not @bounds().is_near(other.bounds(), touch_margin) { return none }
  ends = [@from, @to, other.from, other.to].filter(end => @touches(end) and other.touches(end))
  from = try ends.min_by(end => @advance(end))
  to = try ends.max_by(end => @advance(end))
  if @advance(from) < @advance(to) { Edge { from, to } } else { none }
}

// Whether a line that goes east from the point crosses this edge.
fn Edge.is_east_of(self, point: Point) -> Bool {
  if @from.y <= point.y < @to.y { return @offset(point) > 0 }
  @to.y <= point.y < @from.y and @offset(point) < 0
}

pub data Bounds { left: Across, top: Down, right: Across, bottom: Down }

// These bounds are inside out, so they hold no point.
const nowhere = Bounds { left: sheet_width, top: sheet_height, right: 0, bottom: 0 }

pub fn Bounds.holds(self, point: Point) -> Bool {
  @left <= point.x <= @right and @top <= point.y <= @bottom
}

pub spec fn Bounds.holds_edge(self, edge: Edge) -> Bool { @holds(edge.from) and @holds(edge.to) }

pub fn Bounds.around(points: [Point]) -> Bounds {
  claim every point in points { result.holds(point) }
  claim every other: Bounds {
    if not points.is_empty() and every point in points { other.holds(point) } {
      other.covers(result)
    }
  }

  var bounds = nowhere
  for point in points { bounds.extend_to(point) }
  bounds
}

pub fn Bounds.of_edges(edges: [Edge]) -> Bounds {
  claim every edge in edges { result.holds_edge(edge) }
  claim every other: Bounds {
    if not edges.is_empty() and every edge in edges { other.holds_edge(edge) } {
      other.covers(result)
    }
  }

  var bounds = nowhere
  for edge in edges {
    bounds.extend_to(edge.from)
    bounds.extend_to(edge.to)
  }

  bounds
}

fn Bounds.extend_to(edit self, point: Point) {
  @left = min(@left, point.x)
  @top = min(@top, point.y)
  @right = max(@right, point.x)
  @bottom = max(@bottom, point.y)
}

pub fn Bounds.width(self) -> Int { @right - @left }
pub fn Bounds.height(self) -> Int { @bottom - @top }
pub fn Bounds.span(self) -> Int { max(@width(), @height()) }

// Its top left and bottom right corners.
pub fn Bounds.ends(self) -> List<Point> { [Point(@left, @top), Point(@right, @bottom)] }

pub fn Bounds.middle(self) -> Point {
  Point.nearest(F64(@left + @right) / 2.0, F64(@top + @bottom) / 2.0)
}

pub fn Bounds.is_near(self, other: Bounds, gap: Int) -> Bool {
  is_near_across = @left <= other.right + gap and other.left <= @right + gap
  is_near_across and @top <= other.bottom + gap and other.top <= @bottom + gap
}

pub fn Bounds.covers(self, other: Bounds) -> Bool {
  @left <= other.left and other.right <= @right and @top <= other.top and other.bottom <= @bottom
}

// A closed outline. Its last corner is joined to its first.
pub data Ring is Json { corners: List<Point> } where corners.size >= 3

// Drops repeated corners, and returns none if those that are left enclose nothing.
pub fn Ring.through(take corners: List<Point>) -> Ring? {
  corners.dedup()
  if corners.size > 1 and corners[0] == corners[corners.size - 1] { corners.pop() }
  if corners.size < 3 { return none }
  ring = Ring { corners }
  if ring.signed_area() == 0.0 and ring.area() == 0.0 { none } else { ring }
}

pub fn Ring.edge(self, index: Int) -> Edge {
  Edge { from: @corners[index], to: @corners[(index + 1) % @corners.size] }
}

pub fn Ring.edges(self) -> List<Edge> { List.filled_by(@corners.size, index => @edge(index)) }
pub fn Ring.bounds(self) -> Bounds { Bounds.around(@corners) }

pub fn Ring.has_corners_of(self, other: Ring) -> Bool {
  @corners.size == other.corners.size and other.corners.all(corner => @corners.has(corner))
}

// Whether the two are the same, but for rounding.
pub fn Ring.matches(self, other: Ring) -> Bool {
  if self == other { return true }
  @corners.all(corner => other.distance(corner) <= rounding)
    and other.corners.all(corner => @distance(corner) <= rounding)
}

// This is positive if the ring goes clockwise on the screen. A bow tie's halves cancel out in it.
pub fn Ring.signed_area(self) -> F64 { F64(@edges().sum(edge => edge.offset(@corners[0]))) / 2.0 }

// The area that it encloses. It's rounded to a half, which makes it exact unless the ring crosses
// itself, so that two equal outlines have equal areas.
pub fn Ring.area(self) -> F64 { (2.0 * mass_of(self).area).round() / 2.0 }

// A point on the border between two rings is in exactly one of them.
pub fn Ring.encloses(self, point: Point) -> Bool {
  @edges().count(edge => edge.is_east_of(point)) % 2 == 1
}

// Whether every point is inside the ring or touches it.
pub fn Ring.takes_in(self, points: [Point]) -> Bool {
  edges = @edges()
  for run in runs_of(points.map(point => point.as_edge())) {
    // Only an edge that's level with a point can be east of it, or touch it.
    band = Bounds { ..run.bounds, left: 0, right: sheet_width }
    level = edges_near(edges, band, touch_margin)
    for point in run.edges.map(edge => edge.from) {
      is_inside = level.count(edge => edge.is_east_of(point)) % 2 == 1
      if not is_inside and not level.any(edge => edge.touches(point)) { return false }
    }
  }

  true
}

pub fn Ring.closest_to(self, point: Point) -> Point {
  claim result == @corners[0]
    or any index in 0..@corners.size { result == @edge(index).closest_to(point) }
  claim every index in 0..@corners.size {
    result.distance(point) <= @edge(index).closest_to(point).distance(point)
  }

  var closest = @corners[0]
  for index in 0..@corners.size {
    candidate = @edge(index).closest_to(point)
    if candidate.distance(point) < closest.distance(point) { closest = candidate }
  }

  closest
}

pub fn Ring.distance(self, point: Point) -> F64 {
  claim result >= 0.0 and result == @closest_to(point).distance(point)

  @closest_to(point).distance(point)
}

// Where the ring crosses the level line at height `y`, in no particular order.
pub fn Ring.crossings(self, y: F64) -> List<F64> {
  var found = List<F64>()
  for index in 0..@corners.size {
    edge = @edge(index)
    if (F64(edge.from.y) <= y) == (F64(edge.to.y) <= y) { continue }
    found.push(edge.x_at(y))
  }

  found
}
