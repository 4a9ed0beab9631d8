// Measures the stretches where two outlines run together. Meeting at a point isn't enough.
// `border_between`, in atlas.stet, says how these finders and the others fit together.
import ./geometry { Bounds, Edge, Point, rounding, squared_distance }
import ./land { Land }
import ./runs { Run, edges_near, runs_of }

part border_lemmas
part trails

// Outlines that were drawn or rounded separately seldom agree exactly, so two edges may be this
// many units apart and still run together. That's under a pixel while the whole map shows.
pub const slack = 6

// Rounding to the sheet's units can smear a shared corner into a tiny stretch, and slack can smear
// it further. So a border has to be this long.
const shortest_exact_border = 12.0
const shortest_inexact_border = 40.0
const speck_perimeter = 4.0 * shortest_exact_border

// Outlines that wobble run together in pieces, which are one border if they're this close.
const widest_break = 40

// `gap` has points between the two outlines, if they're further apart than rounding explains.
data Stretch { edge: Edge, is_exact: Bool, gap: List<Point> = [] }

// Two regions, by their indexes, and all the land of their map, since a third may lie between them.
pub data PairOnMap { lands: [Land], first: Int, second: Int }

spec fn PairOnMap.has_nobody_in(self, gap: [Point]) -> Bool {
  every other, land in @lands {
    other == @first or other == @second or every point in gap { not land.holds(point) }
  }
}

// The stretches where no third region has land between the two outlines.
fn PairOnMap.unparted(self, stretches: [Stretch]) -> List<Edge> {
  claim every edge in result {
    any stretch in stretches { stretch.edge == edge }
  }

  claim every stretch in stretches {
    if @has_nobody_in(stretch.gap) { result.has(stretch.edge) }
  }

  place = Bounds.of_edges(stretches.map(stretch => stretch.edge))
  var kept = stretches.list()
  for other, land in @lands {
    invariant every stretch in stretches {
      if @has_nobody_in(stretch.gap) { kept.has(stretch) }
    }

    bounds = land.bounds()
    if other == @first or other == @second or not bounds.is_near(place, slack) { continue }
    kept.retain(stretch => not stretch.gap.any(point => bounds.holds(point) and land.holds(point)))
  }

  kept.map(stretch => stretch.edge)
}

// Whether the point is between the edge's ends, and no more than the slack to one side of it.
fn lies_on(point: Point, edge: Edge) -> Bool {
  is_beside = 0 <= edge.advance(point) <= edge.advance(edge.to)
  is_beside and edge.offset(point).abs() <= slack * max(edge.across().abs(), edge.down().abs())
}

// A stretch has two different ends, and both are on the edge.
fn runs_along(stretch: Edge, edge: Edge) -> Bool {
  has_length = stretch.from != stretch.to and edge.from != edge.to
  has_length and lies_on(stretch.from, edge) and lies_on(stretch.to, edge)
}

pub spec fn is_on_outline(stretch: Edge, edges: [Edge]) -> Bool {
  any edge in edges { runs_along(stretch, edge) }
}

// Somewhere, the stretches within 40 units of one of them are too spread out for a smeared corner,
// which fits in a box whose width and height add up to less than 12.
pub spec fn is_more_than_corners(stretches: [Edge]) -> Bool {
  any middle in stretches {
    every box: Bounds {
      if holds_all_near(box, middle, stretches, 40) { box.width() + box.height() >= 12 }
    }
  }
}

spec fn holds_all_near(box: Bounds, middle: Edge, stretches: [Edge], gap: u8) -> Bool {
  every stretch in stretches {
    if stretch.bounds().is_near(middle.bounds(), gap) { box.holds_edge(stretch) }
  }
}

// A speck's whole side may be no longer than a smeared corner.
pub spec fn is_speck(outline: [Edge]) -> Bool { length(outline) < 48.0 }

// This allows about 14 degrees.
fn are_parallel(first: Edge, second: Edge) -> Bool {
  along = first.across() * second.across() + first.down() * second.down()
  aside = first.across() * second.down() - first.down() * second.across()
  aside.abs() * 4 < along.abs()
}

pub spec fn is_same_side(first: Edge, second: Edge) -> Bool {
  first == second or first == Edge { from: second.to, to: second.from }
}

spec fn Stretch.is_long(self) -> Bool {
  @edge.length() >= if @is_exact { 12.0 } else { 40.0 }
}

// Two edges that make a border by themselves, whatever the rest of their outlines do.
pub spec fn is_a_border_alone(first: Edge, second: Edge, pair: PairOnMap) -> Bool {
  if is_same_side(first, second) and first.from != first.to and first.length() >= 12.0 {
    return true
  }

  overlap(first, second) is some(stretch)
    and stretch.is_long()
    and (stretch.is_exact or pair.has_nobody_in(stretch.gap))
}

// The part of their lengths that two edges have in common.
fn overlap(first: Edge, second: Edge) -> Stretch? {
  claim if result is some(stretch) {
    runs_along(stretch.edge, first) and runs_along(stretch.edge, second)
  }

  // This lets a search pass over edges that are far apart.
  claim if result is not none { first.bounds().is_near(second.bounds(), slack) }

  // It takes in every end that's on both edges.
  claim every from in [first.from, first.to, second.from, second.to] {
    every to in [first.from, first.to, second.from, second.to] {
      part = Edge { from, to }
      if are_parallel(first, second)
          and runs_along(part, first)
          and runs_along(part, second)
          and first.advance(from) < first.advance(to) {
        result is some(stretch)
          and first.advance(stretch.edge.from) <= first.advance(from)
          and first.advance(to) <= first.advance(stretch.edge.to)
      }
    }
  }

  claim if first.from != first.to and is_same_side(first, second) {
    result == Stretch { edge: first, is_exact: true }
  }

  if not are_parallel(first, second) { return none }
  ends = [first.from, first.to, second.from, second.to]
  common = ends.filter(end => lies_on(end, first) and lies_on(end, second))
  from = try common.min_by(end => first.advance(end))
  to = try common.max_by(end => first.advance(end))
  if from == to { return none }
  proof is_near_its_edge(from, first)
  proof is_near_its_edge(from, second)
  is_exact = first.offset(second.from) == 0 and first.offset(second.to) == 0
  edge = Edge { from, to }
  Stretch {
    edge,
    is_exact,
    gap: if is_exact { [] } else { gap_at(edge.bounds().middle(), first, second) },
  }
}

fn gap_at(point: Point, first: Edge, second: Edge) -> List<Point> {
  gap_between(first.closest_to(point), second.closest_to(point))
}

// One of these two points is on any land that fills half of the gap.
fn gap_between(from: Point, to: Point) -> List<Point> {
  crossing = Edge { from, to }
  if crossing.length() <= rounding { [] } else { [crossing.at(1.0 / 3.0), crossing.at(2.0 / 3.0)] }
}

// The stretches where an edge of each outline lies along the other's. It's empty unless those make
// a border.
pub fn aligned_border(ours: [Edge], theirs: [Edge], pair: PairOnMap) -> List<Edge> {
  claim every stretch in result {
    is_on_outline(stretch, ours) and is_on_outline(stretch, theirs)
  }

  claim result.is_empty() or is_more_than_corners(result) or is_speck(ours) or is_speck(theirs)
  claim every our_edge in ours {
    every their_edge in theirs {
      if is_a_border_alone(our_edge, their_edge, pair) { not result.is_empty() }
    }
  }

  // None of a border is left out.
  claim result.is_empty() or every our_edge in ours {
    every their_edge in theirs {
      if overlap(our_edge, their_edge) is some(stretch) { result.has(stretch.edge) }
    }
  }

  // A caller can pass over outlines that are far apart.
  claim result.is_empty() or any our_edge in ours {
    any their_edge in theirs { our_edge.bounds().is_near(their_edge.bounds(), slack) }
  }

  found = overlaps(ours, theirs)
  stretches = found.map(stretch => stretch.edge)
  exact = found.filter(stretch => stretch.is_exact).map(stretch => stretch.edge)
  prove every stretch in found {
    stretches.has(stretch.edge) and (exact.has(stretch.edge) or not stretch.is_exact)
  }

  proof more_stretches_spread_further(exact, stretches)

  // A speck of a region can't have a border of the usual length.
  perimeter = min(length(ours), length(theirs))
  enough = if perimeter < speck_perimeter { perimeter / 4.0 } else { shortest_exact_border }
  prove enough <= 12.0
  prove every stretch in found {
    if stretch.is_long() {
      F64(spread_of(stretch.edge)) >= if stretch.is_exact { 12.0 } else { 40.0 }
    }
  } by {
    long_stretch_spreads_far(stretch.edge)
  }

  if goes_on_for(exact, enough, slack) { return stretches }
  if length(stretches) < shortest_inexact_border { return [] }

  // Outlines that are only close may have a narrow region between them.
  close = pair.unparted(found)
  proof more_stretches_spread_further(close, stretches)
  if goes_on_for(close, shortest_inexact_border, widest_break) { stretches } else { [] }
}

// Length alone isn't enough. Two smeared corners would add up, and so would both sides of a sharp
// tip that run along the same edge.
fn goes_on_for(stretches: [Edge], needed: F64, gap: u8) -> Bool {
  claim if result and needed >= 12.0 and gap <= 40 { is_more_than_corners(stretches) }
  claim every stretch in stretches {
    if stretch.length() >= needed and F64(spread_of(stretch)) >= needed { result }
  }

  length(stretches) >= needed
    and stretches.any(middle => F64(spread_around(middle, stretches, gap)) >= needed)
}

spec fn spread_of(stretch: Edge) -> Int { stretch.across().abs() + stretch.down().abs() }

// The width plus the height of the stretches that are within `gap` of this one.
fn spread_around(middle: Edge, stretches: [Edge], gap: u8) -> Int {
  proved require stretches.has(middle)

  claim result >= spread_of(middle)
  claim every box: Bounds {
    if holds_all_near(box, middle, stretches, gap) { result <= box.width() + box.height() }
  }

  place = middle.bounds()
  bounds = Bounds.of_edges(stretches.filter(stretch => stretch.bounds().is_near(place, gap)))
  bounds.width() + bounds.height()
}

spec fn has_overlaps(found: [Stretch], our_edge: Edge, theirs: [Edge]) -> Bool {
  every their_edge in theirs {
    if overlap(our_edge, their_edge) is some(stretch) { found.has(stretch) }
  }
}

fn overlaps(ours: [Edge], theirs: [Edge]) -> List<Stretch> {
  claim every stretch in result {
    any our_edge in ours {
      any their_edge in theirs { overlap(our_edge, their_edge) == stretch }
    }
  }

  // Passing over distant edges loses nothing.
  claim every our_edge in ours { has_overlaps(result, our_edge, theirs) }

  var found = List<Stretch>()
  runs = runs_of(theirs)
  for done, our_edge in ours {
    invariant every edge in ours[..done] { has_overlaps(found, edge, theirs) }

    found.append(overlaps_along(our_edge, runs))
  }

  found
}

fn overlaps_along(our_edge: Edge, runs: [Run]) -> List<Stretch> {
  proved require every run in runs {
    every edge in run.edges { run.bounds.holds_edge(edge) }
  }

  claim every stretch in result {
    any run in runs {
      any their_edge in run.edges { overlap(our_edge, their_edge) == stretch }
    }
  }

  claim every run in runs { has_overlaps(result, our_edge, run.edges) }

  var found = List<Stretch>()
  our_bounds = our_edge.bounds()
  for done, run in runs {
    if not our_bounds.is_near(run.bounds, slack) { continue }
    for index, their_edge in run.edges {
      invariant every earlier in runs[..done] { has_overlaps(found, our_edge, earlier.edges) }
      invariant has_overlaps(found, our_edge, run.edges[..index])

      if not our_bounds.is_near(their_edge.bounds(), slack) { continue }
      found.push(overlap(our_edge, their_edge) else continue)
    }
  }

  found
}

fn length(edges: [Edge]) -> F64 {
  claim result >= 0.0 and every edge in edges { edge.length() <= result }

  edges.sum(edge => edge.length())
}
