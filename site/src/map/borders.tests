import random
import ./geometry { Ring }
import ./samples { box, ring }

fn border_alone(ours: [Edge], theirs: [Edge]) -> List<Edge> {
  pair = PairOnMap { lands: [], first: 0, second: 1 }
  aligned = aligned_border(ours, theirs, pair)
  if aligned.is_empty() { trailed_border(ours, theirs, pair) } else { aligned }
}

fn border_length(first: Ring, second: Ring) -> F64 {
  border_alone(first.edges(), second.edges()).sum(edge => edge.length())
}

type Place = Int where 0 <= it <= 3
type Side = Int where 1 <= it <= 3
data Plot { left: Place, top: Place, width: Side, height: Side }

fn Plot.ring(self) -> Ring { box(@left * 100, @top * 100, @width * 100, @height * 100) }

test "two plots share as much border as their facing sides have in common" (a: Plot, b: Plot) {
  across = min(a.left + a.width, b.left + b.width) - max(a.left, b.left)
  down = min(a.top + a.height, b.top + b.height) - max(a.top, b.top)
  if across > 0 and down > 0 { return }
  expected = if across < 0 or down < 0 { 0 } else { across + down }
  expect border_length(a.ring(), b.ring()) == F64(expected * 100)
}

test "meeting at a corner isn't a border" {
  expect border_length(box(0, 0, 500, 500), box(500, 500, 500, 500)) == 0.0
}

test "nor is a corner that rounding has smudged" {
  expect border_length(box(0, 0, 500, 500), box(498, 501, 500, 500)) == 0.0
}

test "nor is a tip that touches a side, or two wedges that meet at a sharp angle" {
  expect border_length(box(0, 0, 500, 500), ring([(500, 250), (900, 0), (900, 500)])) == 0.0
  expect border_length(box(0, 0, 900, 500), ring([(0, 500), (900, 520), (0, 900)])) == 0.0
}

test "nor are two smudged corners, though together they're as long as a border" {
  side = each(20, 500)
  islands = box(0, 6, 500, 500).edges() + box(500 + side, 494 + side, 500, 500).edges()
  between = box(500, 500, side, side).edges()
  expect border_alone(between, islands) == [] and border_alone(islands, between) == []
}

test "a sharp tip doesn't make a border by having two sides" {
  (first, second) = each(
    (ring([(0, 490), (505, 500), (0, 510)]), ring([(1000, 490), (495, 500), (1000, 510)])),
    (box(0, 0, 500, 500), ring([(503, 480), (505, 1000), (503, 1000)])),
    (box(0, 0, 500, 500), ring([(500, 494), (500, 510), (520, 1000), (500, 1000), (500, 510)])),
  )
  expect border_length(first, second) == 0.0 and border_length(second, first) == 0.0
}

test "nor are two shores of a strait" {
  expect border_length(box(0, 0, 500, 500), box(507, 0, 500, 500)) == 0.0
}

test "an exact border counts once it's longer than rounding could have made it" {
  expect border_length(box(0, 0, 500, 500), box(500, 489, 500, 500)) == 0.0
  expect border_length(box(0, 0, 500, 500), box(500, 488, 500, 500)) == 12.0
}

test "an inexact border has to be longer" {
  expect border_length(box(0, 0, 500, 500), box(501, 461, 500, 500)) == 0.0
  expect border_length(box(0, 0, 500, 500), box(501, 460, 500, 500)).round() == 40.0
}

test "a short border counts though it turns a corner, or is made of many edges" {
  notched = ring([(0, 0), (500, 0), (500, 494), (494, 494), (494, 500), (0, 500)])
  expect border_length(notched, box(494, 494, 500, 500)) == 12.0
  stairs = List.filled_by(13, step => (500 + (step + 1) / 2, 500 + step / 2))
  expect border_length(ring(stairs + [(0, 1000)]), ring(stairs + [(1000, 0)])) == 12.0
}

test "a border is found when its two sides were drawn separately, by shaky hands" (seed: u16) {
  var rng = random.new(seed)
  step = 2 + rng.below(20)
  sides = [0, 3000].map(inland => {
    side = List.filled_by(300 / step, index => {
      (1000 + index * step / 3 + rng.below(4), index * step + rng.below(step))
    })

    ring(side + [(inland, 0)])
  })

  expect border_length(sides[0], sides[1]) > 0.0
}

test "a speck of a region still borders what's beside it" {
  expect border_length(box(0, 0, 500, 500), box(500, 100, 7, 10)) == 10.0

  // This one is narrower than the slack, so its far side runs along the border too.
  expect border_length(box(0, 0, 500, 500), box(500, 100, 3, 3)) == 6.0
}

test "outlines that nearly agree share a border, though they have no corner in common" {
  expect border_length(box(0, 0, 500, 500), box(503, 100, 500, 300)) == 300.0
  slope = ring([(0, 0), (1000, 333), (0, 333)])
  expect border_length(slope, ring([(300, 100), (700, 233), (700, 0)])).round() == 422.0
}

test "none of a border is lost where it has hundreds of edges" {
  stairs = List.filled_by(501, step => ((step + 1) / 2 * 10, 100 + step / 2 * 10))
  expect border_length(ring(stairs + [(0, 4000)]), ring(stairs + [(4000, 2600), (4000, 0), (0, 0)]))
    == 5000.0
}
