// Measures what a ring encloses, in level strips. Adding up its edges would be quicker, but where
// it crosses itself, as a bow tie does, its parts would cancel out.
import ./geometry { Edge, Ring }

// An area, and its sums of x and of y. Dividing those by the area gives its center.
pub data Mass { area: F64 = 0.0, x: F64 = 0.0, y: F64 = 0.0 }

pub fn mass_of(ring: Ring) -> Mass {
  var heights = ring.corners.map(corner => Int(corner.y))
  heights.sort_by_int(y => y)
  heights.dedup()

  // No corner lies within a strip, so each of `sides` goes right across it.
  var edges = ring.edges()
  edges.sort_by_int(edge => -min(edge.from.y, edge.to.y))
  var mass = Mass {}, sides = List<Edge>()
  for strip in 1..heights.size {
    (top, bottom) = (heights[strip - 1], heights[strip])
    while edges.last() is some(edge) and min(edge.from.y, edge.to.y) == top {
      sides.push(edge)
      edges.pop()
    }

    sides.retain(edge => max(edge.from.y, edge.to.y) > top)
    mass.add_strip(edit sides, F64(top), F64(bottom))
  }

  mass
}

fn is_in_order(sides: [Edge], y: F64) -> Bool { sides.is_sorted_by(side => side.x_at(y)) }

fn Mass.add_strip(edit self, edit sides: [Edge], top: F64, bottom: F64) {
  middle = (top + bottom) / 2.0
  if not is_in_order(sides, middle) { sides.sort_by(side => side.x_at(middle)) }

  // Where two sides cross, it's halved until the error is less than rounding's.
  if bottom - top > 1.0 and not (is_in_order(sides, top) and is_in_order(sides, bottom)) {
    @add_strip(edit sides, top, middle)
    @add_strip(edit sides, middle, bottom)
    return
  }

  // This is Simpson's rule, which is exact for straight sides.
  for (y, share) in [(top, 1.0), (middle, 4.0), (bottom, 1.0)] {
    for pair in 0..sides.size / 2 {
      (west, east) = (sides[2 * pair].x_at(y), sides[2 * pair + 1].x_at(y))
      area = (east - west).abs() * (bottom - top) * share / 6.0
      @area += area
      @x += area * (west + east) / 2.0
      @y += area * y
    }
  }
}
