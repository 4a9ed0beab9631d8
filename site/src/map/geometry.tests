// The proofs about picks take these two for granted: what's inside a ring, and what's nearest on an
// edge.

// On so small a patch, points often fall level with a corner.
type Patch = Int where 0 <= it <= 12
data Spot { x: Patch, y: Patch }

fn Spot.point(self, scale: Int = 1) -> Point { Point(@x * scale, @y * scale) }

fn turn(a: Spot, b: Spot, c: Spot) -> Int {
  a.x * (b.y - c.y) + b.x * (c.y - a.y) + c.x * (a.y - b.y)
}

test "a ring encloses what's in an odd number of the triangles that fan out from a corner" (
  hub: Spot,
  second: Spot,
  third: Spot,
  more: List<Spot>,
) {
  rim = [second, third].list() + more.first_items(3)
  ring = Ring { corners: ([hub].list() + rim).map(spot => spot.point()) }
  for cell in 0..13 * 13 {
    spot = Spot { x: cell % 13, y: cell / 13 }
    triangles = List.filled_by(rim.size - 1, index => {
      (from, to) = (rim[index], rim[index + 1])
      [turn(hub, from, spot), turn(from, to, spot), turn(to, hub, spot)]
    })

    // A point on a side could go either way, and is the next test's.
    if triangles.any(turns => turns.has(0)) { continue }
    around = triangles.count(turns => turns.all(it => it > 0) or turns.all(it => it < 0))
    expect ring.encloses(spot.point()) == (around % 2 == 1)
  }
}

test "where triangles tile a square, each point is in just one, even on a side or a corner" (
  hub: Spot,
) {
  square = Ring { corners: [Point(0, 0), Point(13, 0), Point(13, 13), Point(0, 13)] }
  tiles = square.edges().map(side => Ring { corners: [side.from, side.to, hub.point()] })
  for cell in 0..13 * 13 {
    expect tiles.count(tile => tile.encloses(Point(cell % 13, cell / 13))) == 1
  }
}

test "the closest point of an edge is within a unit of the closest of many along it" (
  from: Spot,
  to: Spot,
  spot: Spot,
) {
  (edge, point) =
    (Edge { from: from.point(scale: 7), to: to.point(scale: 11) }, spot.point(scale: 9))
  gaps = List.filled_by(401, step => {
    x = F64(edge.from.x * (400 - step) + edge.to.x * step) / 400.0
    y = F64(edge.from.y * (400 - step) + edge.to.y * step) / 400.0
    (x - F64(point.x)).hypot(y - F64(point.y))
  })

  expect gaps.min() is some(least) and edge.closest_to(point).distance(point).is_near(least, 1.0)
}

test "a ring takes in the points that it encloses, or that are within rounding of it" (
  corners: (Spot, Spot, Spot, Spot),
  spots: List<Spot>,
) {
  ring = Ring { corners: [corners.0, corners.1, corners.2, corners.3].map(spot => spot.point()) }
  points = spots.first_items(2).map(spot => spot.point())
  expect ring.takes_in(points)
    == points.all(point => ring.encloses(point) or ring.distance(point) <= rounding)
}

test "a ring's area is that of the points it encloses, however it crosses itself" (
  first: (Spot, Spot, Spot, Spot),
  more: List<Spot>,
) {
  spots = [first.0, first.1, first.2, first.3].list() + more.first_items(2)
  ring = Ring { corners: spots.map(spot => spot.point(scale: 5)) }
  enclosed = List
    .filled_by(60 * 60, cell => Point(cell % 60, cell / 60))
    .count(point => ring.encloses(point))

  // The count can be out by half a point for each unit of outline.
  expect ring.area().is_near(F64(enclosed), ring.edges().sum(edge => edge.length()) / 2.0)
  if enclosed > 0 { expect Ring.through(ring.corners) is not none }
}
