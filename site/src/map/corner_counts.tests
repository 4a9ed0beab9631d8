// Whether two regions are neighbors mustn't turn on how many corners their outlines were given.
import math
import random { Rng }
import ./atlas { Atlas }
import ./geometry { Point, Ring }
import ./region { Region }
import ./samples { outlined }

// Where a scene lies on the sheet, and how far it's turned.
data Pose { x: F64, y: F64, angle: F64 }

fn between(low: F64, high: F64, edit rng: Rng) -> F64 { low + (high - low) * rng.float() }

fn any_pose(edit rng: Rng) -> Pose {
  Pose { x: 5000.0 + rng.float(), y: 3500.0 + rng.float(), angle: between(0.0, 6.3, edit rng) }
}

// The outline begins anywhere and goes either way, and its sides are cut into edges of any length.
fn Pose.region(self, corners: [(F64, F64)], edit rng: Rng) -> Region {
  step = [0.3, 1.0, 1.4, 2.5, 7.0, 30.0, 1000.0][rng.below(7)]
  var points = List<Point>()
  for index, from in corners {
    to = corners[(index + 1) % corners.size]
    count = ((to.0 - from.0).hypot(to.1 - from.1) / step).ceil().to_int_clamped()
    for piece in 0..count {
      share = F64(piece) / F64(count)
      (x, y) = (from.0 + share * (to.0 - from.0), from.1 + share * (to.1 - from.1))
      (sine, cosine) = (@angle.sin(), @angle.cos())
      points.push(Point.nearest(@x + x * cosine - y * sine, @y + x * sine + y * cosine))
    }
  }

  points.rotate_left(rng.below(points.size))
  if rng.chance(0.5) { points.reverse() }
  outlined("Plot", [Ring.through(points) else panic("it has an area")])
}

fn rectangle(left: F64, top: F64, right: F64, bottom: F64) -> List<(F64, F64)> {
  [(left, top), (right, top), (right, bottom), (left, bottom)]
}

// Whether the first two outlines are neighbors, which has to be the same in either order.
fn are_neighbors(outlines: [List<(F64, F64)>], edit rng: Rng) -> Bool {
  pose = any_pose(edit rng)
  var regions = List<Region>()
  for outline in outlines { regions.push(pose.region(outline, edit rng)) }
  answer = Atlas(regions).neighbors(0).has(1)
  regions.swap(0, 1)
  expect Atlas(regions).neighbors(0).has(1) == answer
  answer
}

// Rounding moves each corner by up to 0.7 units, so these keep that far from the limits.
test "outlines that face each other closely for long enough are neighbors" (seed: u32) {
  var rng = random.new(seed)
  (gap, length) = (between(-3.0, 4.6, edit rng), between(43.0, 90.0, edit rng))
  outlines = [rectangle(-100.0, -50.0, length, 0.0), rectangle(0.0, gap, 200.0, 50.0)]
  expect are_neighbors(outlines, edit rng)
}

test "so they are if one side is jagged, or the border bends" (seed: u32) {
  var rng = random.new(seed)
  (tooth, is_jagged) = (between(2.0, 6.0, edit rng), rng.chance(0.5))
  teeth = List.filled_by(31, index => (F64(index) * tooth, 0.5 + F64(index % 2) * 4.0))
  outlines = if is_jagged {
    [rectangle(-100.0, -50.0, 300.0, 0.0), teeth + [(30.0 * tooth, 50.0), (0.0, 50.0)]]
  } else {
    elbow = [(-27.0, 2.0), (2.0, 2.0), (2.0, -27.0), (60.0, -27.0), (60.0, 60.0), (-27.0, 60.0)]
    [rectangle(-100.0, -100.0, 0.0, 0.0), elbow.list()]
  }

  expect are_neighbors(outlines, edit rng)
}

test "they aren't if they're close only briefly, or are too far apart" (seed: u32) {
  var rng = random.new(seed)
  (gap, length) = if rng.chance(0.5) {
    (between(2.0, 6.0, edit rng), between(-5.0, 25.0, edit rng))
  } else {
    (between(7.5, 10.0, edit rng), 200.0)
  }

  outlines = [rectangle(-100.0, -50.0, length, 0.0), rectangle(0.0, gap, 200.0, 50.0)]
  expect not are_neighbors(outlines, edit rng)
}

test "nor if they meet at a tip, or have a third region between them" (seed: u32) {
  var rng = random.new(seed)
  (side, half_width) = (rectangle(-100.0, -50.0, 100.0, 0.0), between(3.0, 60.0, edit rng))
  tip = [(0.0, 0.0), (half_width, 50.0), (-half_width, 50.0)].list()
  expect not are_neighbors([side, tip], edit rng)

  gap = between(4.5, 6.0, edit rng)
  (beyond, strip) = (rectangle(-100.0, gap, 100.0, 50.0), rectangle(-100.0, 0.0, 100.0, gap))
  expect not are_neighbors([side, beyond, strip], edit rng)
}

test "a strait that widens is a border for as long as it's narrow" (seed: u32) {
  var rng = random.new(seed)
  (side, is_long) = (rectangle(0.0, -50.0, 400.0, 0.0), rng.chance(0.5))
  far_gap = if is_long { between(8.0, 14.0, edit rng) } else { between(130.0, 200.0, edit rng) }
  across = [(0.0, 3.6), (400.0, far_gap), (0.0, 300.0)].list()
  expect are_neighbors([side, across], edit rng) == is_long
}

// README.md gives the limit as about 10°.
test "a finely drawn wedge is a border only if it's very sharp" (seed: u32) {
  var rng = random.new(seed)
  is_sharp = rng.chance(0.5)
  degrees = if is_sharp { between(2.0, 7.0, edit rng) } else { between(13.0, 30.0, edit rng) }
  slope = (degrees * math.pi / 180.0).tan()
  side = List.filled_by(100, step => (3.0 * F64(step), 0.0))
  slant = side.map(((x, _)) => (x, slope * x))
  outlines = [side + [(297.0, -50.0), (0.0, -50.0)], slant + [(297.0, 250.0), (0.0, 250.0)]]
  expect are_neighbors(outlines, edit rng) == is_sharp
}
