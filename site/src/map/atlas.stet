// All that's worked out from a map's outlines: who borders whom, and who looks like whom. The rest
// of the page knows a region by its index here.
import ./borders {
  PairOnMap, aligned_border, has_ends_near_both, is_a_border_alone, is_more_than_corners,
  is_on_outline, is_speck, slack, trailed_border,
}
import ./enclaves { cuts_of, has_land_of, has_same_shores, lands_of }
import ./geometry { Bounds, Edge, Point }
import ./land { Land }
import ./region { Island, Region, Seam, bounds_of }
import ./short_borders { exclave_borders, is_around_exclave, is_seam_between, seams_between }
import ./silhouette { Footprint, silhouette_of }

// A region is small if its largest island has less area than this.
const small_area = 150.0 * 150.0

pub data Border { first: Int, second: Int, stretches: List<Edge> }

pub data Shape {
  silhouette: List<Island>,
  bounds: Bounds,
  heart: Point,
  footprint: Footprint,
  is_small: Bool,
}

fn Shape.new(land: Land) -> Shape {
  (silhouette, mainland) = (silhouette_of(land.islands), land.mainland())
  (bounds, footprint) = (bounds_of(silhouette), Footprint(silhouette))
  is_small = mainland.area() < small_area
  Shape { silhouette, bounds, heart: mainland.heart(), footprint, is_small }
}

spec fn is_measured_border(stretches: [Edge], ours: [Edge], theirs: [Edge]) -> Bool {
  is_long = is_more_than_corners(stretches) or is_speck(ours) or is_speck(theirs)
  is_long and every stretch in stretches {
    (is_on_outline(stretch, ours) and is_on_outline(stretch, theirs))
      or has_ends_near_both(stretch, ours, theirs)
  }
}

spec fn is_border_between(stretches: [Edge], first: Land, second: Land) -> Bool {
  (ours, theirs) = (first.edges(), second.edges())
  is_known = every stretch in stretches {
    is_seam_between(stretch, first, second, ours, theirs)
      or is_around_exclave(stretch, first, second)
      or is_around_exclave(stretch, second, first)
  }

  not stretches.is_empty() and (is_known or is_measured_border(stretches, ours, theirs))
}

spec fn Border.is_real(self, lands: [Land]) -> Bool {
  if not (0 <= @first < @second < lands.size) { return false }
  is_border_between(@stretches, lands[@first], lands[@second])
}

// The pairs that are proved never to be missed, though `find_borders` passes over distant ones:
// those that have a seam or an aligned border.
spec fn must_be_listed(lands: [Land], first: Int, second: Int) -> Bool {
  if not (0 <= first < second < lands.size) { return false }
  (ours, theirs) = (lands[first].edges(), lands[second].edges())
  not aligned_border(ours, theirs, PairOnMap { lands, first, second }).is_empty()
    or any seam in lands[first].seams {
      is_seam_between(seam.edge(), lands[first], lands[second], ours, theirs)
    }
}

spec fn is_listed(borders: [Border], first: Int, second: Int) -> Bool {
  any border in borders { border.first == first and border.second == second }
}

spec fn has_every_border(borders: [Border], lands: [Land], size: Int) -> Bool {
  every second in 0..size {
    every first in 0..second {
      if must_be_listed(lands, first, second) { is_listed(borders, first, second) }
    }
  }
}

pub type Atlas {
  pub readonly lands: List<Land>,
  pub readonly shapes: List<Shape>,
  pub readonly borders: List<Border>,
}
  claim @shapes.size == @lands.size
  claim every border in @borders { border.is_real(@lands) }
  claim has_every_border(@borders, @lands, @lands.size)

pub fn Atlas.new(regions: [Region]) -> Atlas {
  claim result.lands.size == regions.size

  // A region gains no shore, and loses just the islands that its holes leave no land.
  claim every index, cuts in cuts_of(regions) {
    result.lands[index].name == regions[index].name
      and has_same_shores(cuts, regions[index])
      and has_land_of(result.lands[index], cuts)
  }

  lands = lands_of(regions)
  Atlas { shapes: lands.map(Shape.new), borders: find_borders(lands), lands }
}

fn find_borders(lands: [Land]) -> List<Border> {
  claim every border in result { border.is_real(lands) }
  claim has_every_border(result, lands, lands.size)

  edges = lands.map(land => land.edges())
  bounds = edges.map(outline => Bounds.of_edges(outline))
  var found = List<Border>()
  for second in 0..lands.size {
    invariant has_every_border(found, lands, second)

    for first in 0..second {
      invariant has_every_border(found, lands, second)
      invariant every done in 0..first {
        if must_be_listed(lands, done, second) { is_listed(found, done, second) }
      }

      if not bounds[first].is_near(bounds[second], slack) { continue }
      stretches = border_between(edges[first], edges[second], PairOnMap { lands, first, second })
      if not stretches.is_empty() { found.push(Border { first, second, stretches }) }
    }
  }

  found
}

// `ours` and `theirs` are the edges of the pair's two regions. It's empty if they aren't neighbors.
//
// There are four ways to find a border. The two that measure come first, since they give the long
// stretches that have to be drawn. The other two find only short pieces, which matter just when
// nothing else makes the regions neighbors.
fn border_between(ours: [Edge], theirs: [Edge], pair: PairOnMap) -> List<Edge> {
  proved require 0 <= pair.first < pair.second < pair.lands.size
  proved require ours == pair.lands[pair.first].edges()
  proved require theirs == pair.lands[pair.second].edges()

  claim result.is_empty()
    or is_border_between(result, pair.lands[pair.first], pair.lands[pair.second])
  claim if must_be_listed(pair.lands, pair.first, pair.second) { not result.is_empty() }

  // Most borders are edges that lie along each other, and those are quick to find.
  aligned = aligned_border(ours, theirs, pair)
  if not aligned.is_empty() { return aligned }

  // Tiny or jagged edges can stay close and never be parallel. Finding those takes a slow walk.
  trailed = trailed_border(ours, theirs, pair)
  if not trailed.is_empty() { return trailed }

  // What's too short to measure is still a border if it was pasted as an edge in common, or goes
  // around an island that's inside the other region.
  (first, second) = (pair.lands[pair.first], pair.lands[pair.second])
  seams_between(first, second, ours, theirs)
    + exclave_borders(first, second, ours)
    + exclave_borders(second, first, theirs)
}

pub fn Atlas.size(self) -> Int { @lands.size }

pub fn Atlas.indexes(self) -> List<Int> {
  claim every region: Int { result.has(region) == (0 <= region < @size()) }

  List.filled_by(@lands.size, index => index)
}

pub fn Atlas.name(self, region: Int) -> Str { @lands[region].name }
pub fn Atlas.names(self) -> List<Text> { @lands.map(land => land.name) }
pub fn Atlas.is_small(self, region: Int) -> Bool { @shapes[region].is_small }

// Points are whole units, and a region may be too thin to hold even its own heart. Then a pick on
// it is rounded to its outline, so that and its heart stand for its land.
pub fn Atlas.has_land_at(self, region: Int, point: Point) -> Bool {
  claim if @lands[region].holds(@shapes[region].heart) { result == @lands[region].holds(point) }
  claim if result and not @lands[region].holds(point) {
    point == @shapes[region].heart or @lands[region].distance(point) == 0.0
  }

  land = @lands[region]
  heart = @shapes[region].heart
  if land.holds(point) { return true }
  not land.holds(heart) and (point == heart or land.distance(point) == 0.0)
}

pub fn Atlas.neighbors(self, region: Int) -> List<Int> {
  claim every other in result { 0 <= region < @lands.size and 0 <= other < @lands.size }

  // Regions count as neighbors only when they share a stretch of border, since the atlas claims
  // that every border which it lists is real.
  claim every other in result {
    other != region and is_listed(@borders, min(region, other), max(region, other))
  }

  // Every border is seen from both of its sides.
  claim every other: Int {
    result.has(other) == is_listed(@borders, min(region, other), max(region, other))
  }

  ours = @borders.filter(border => border.first == region or border.second == region)
  ours.map(border => if border.first == region { border.second } else { border.first })
}

pub proof fn long_border_makes_neighbors(
  atlas: Atlas,
  first: Int,
  second: Int,
  ours: Edge,
  theirs: Edge,
) {
  spec pair = PairOnMap { lands: atlas.lands, first, second }

  require 0 <= first < second < atlas.size()
  require atlas.lands[first].edges().has(ours), atlas.lands[second].edges().has(theirs)
  require is_a_border_alone(ours, theirs, pair)
  require aligned_border(atlas.lands[first].edges(), atlas.lands[second].edges(), pair) returns _

  claim atlas.neighbors(first).has(second) and atlas.neighbors(second).has(first)

  prove must_be_listed(atlas.lands, first, second)
}

pub proof fn seam_makes_neighbors(atlas: Atlas, first: Int, second: Int, seam: Seam) {
  require 0 <= first < second < atlas.size()
  require atlas.lands[first].seams.has(seam), atlas.lands[second].seams.has(seam)
  require seam.edge().is_part_of(atlas.lands[first].edges())
  require seam.edge().is_part_of(atlas.lands[second].edges())
  require aligned_border(atlas.lands[first].edges(), atlas.lands[second].edges(), PairOnMap {
    lands: atlas.lands,
    first,
    second,
  }) returns _

  claim atlas.neighbors(first).has(second) and atlas.neighbors(second).has(first)

  prove must_be_listed(atlas.lands, first, second)
}

pub fn Atlas.neighbor_names(self, region: Int) -> List<Text> {
  @neighbors(region).map(other => @lands[other].name)
}

pub fn Atlas.likeness(self, first: Int, second: Int) -> Int {
  @shapes[first].footprint.likeness(@shapes[second].footprint)
}

fn Atlas.resembles(self, first: Int, second: Int) -> Bool {
  @shapes[first].footprint.resembles(@shapes[second].footprint)
}

// How one region stands to another, which is what a wrong answer gives away.
pub type Relation = same | next_door | lookalike | unrelated

pub fn Atlas.relation(self, region: Int, other: Int) -> Relation {
  claim (result == :same) == (region == other)
  claim (result == :next_door) == @neighbors(region).has(other)
  claim if result is :lookalike | :unrelated { (result == :lookalike) == @resembles(region, other) }

  if region == other { return :same }
  if @neighbors(region).has(other) { return :next_door }
  if @resembles(region, other) { :lookalike } else { :unrelated }
}

// The regions that aren't next door, from the most like this one to the least.
pub fn Atlas.distant(self, region: Int) -> List<Int> {
  claim every other: Int {
    result.has(other)
      == (0 <= other < @size() and other != region and not @neighbors(region).has(other))
  }

  next_door = @neighbors(region)
  others = @indexes().filter(other => other != region and not next_door.has(other))
  others.map(other => (-@likeness(region, other), other)).sorted().map(ranked => ranked.1)
}

pub fn Atlas.lookalikes(self, region: Int) -> List<Int> {
  @distant(region).filter(other => @resembles(region, other))
}
