import ./geometry { Ring }
import ./samples { box, ring }

fn border_length(first: Ring, second: Ring) -> F64 {
  shared_border(first.edges(), second.edges()).sum(edge => edge.length())
}

type Place = Int where 0 <= it <= 3
type Side = Int where 1 <= it <= 3
data Plot { left: Place, top: Place, width: Side, height: Side }

fn Plot.ring(self) -> Ring { box(@left * 100, @top * 100, @width * 100, @height * 100) }

test "two plots share as much border as their facing sides have in common" (a: Plot, b: Plot) {
  across = min(a.left + a.width, b.left + b.width) - max(a.left, b.left)
  down = min(a.top + a.height, b.top + b.height) - max(a.top, b.top)
  if across > 0 and down > 0 { return }
  expected = if across < 0 or down < 0 { 0 } else { across + down }
  expect border_length(a.ring(), b.ring()) == F64(expected * 100)
}

test "meeting at a corner isn't a border" {
  expect border_length(box(0, 0, 500, 500), box(500, 500, 500, 500)) == 0.0
}

test "nor is a corner that rounding has smudged" {
  expect border_length(box(0, 0, 500, 500), box(498, 501, 500, 500)) == 0.0
}

test "nor is a tip that touches a side, or two wedges that meet at a sharp angle" {
  expect border_length(box(0, 0, 500, 500), ring([(500, 250), (900, 0), (900, 500)])) == 0.0
  expect border_length(box(0, 0, 900, 500), ring([(0, 500), (900, 520), (0, 900)])) == 0.0
}

test "nor are two shores of a strait" {
  expect border_length(box(0, 0, 500, 500), box(507, 0, 500, 500)) == 0.0
}

test "an exact border counts once it's longer than rounding could have made it" {
  expect border_length(box(0, 0, 500, 500), box(500, 489, 500, 500)) == 0.0
  expect border_length(box(0, 0, 500, 500), box(500, 488, 500, 500)) == 12.0
}

test "a speck of a region still borders what's beside it" {
  expect border_length(box(0, 0, 500, 500), box(500, 100, 7, 10)) == 10.0

  // This one is narrower than the slack, so its far side runs along the border too.
  expect border_length(box(0, 0, 500, 500), box(500, 100, 3, 3)) == 6.0
}

test "outlines that nearly agree share a border, though they have no corner in common" {
  expect border_length(box(0, 0, 500, 500), box(503, 100, 500, 300)) == 300.0
  slope = ring([(0, 0), (1000, 333), (0, 333)])
  expect border_length(slope, ring([(300, 100), (700, 233), (700, 0)])).round() == 422.0
}

test "none of a border is lost where it has hundreds of edges" {
  stairs = List.filled_by(501, step => ((step + 1) / 2 * 10, 100 + step / 2 * 10))
  expect border_length(ring(stairs + [(0, 4000)]), ring(stairs + [(4000, 2600), (4000, 0), (0, 0)]))
    == 5000.0
}
