// Finds the regions that others leave next to no land, such as a country under all of its
// provinces.
import ./enclaves { lands_of }
import ./land { Land }
import ./region { Island, Region }

const least_share_left = 0.01

// The regions that stay, the land of each, and the names of the others.
pub data Uncovered { regions: List<Region>, lands: List<Land>, covered: List<Text> = [] }

pub fn leave_out_covered(take regions: List<Region>) -> Uncovered {
  var left = Uncovered { lands: lands_of(regions), regions }

  // Leaving one out can change what's cut out of the rest.
  loop {
    covered = covered_among(left.regions, left.lands)
    if covered.is_empty() { return left }
    left.covered.append(covered.map(index => left.regions[index].name))
    for index in reverse covered { left.regions.remove(index) }
    left.lands = lands_of(left.regions)
  }
}

fn covered_among(regions: [Region], lands: [Land]) -> List<Int> {
  List.filled_by(lands.size, index => index).filter(index => {
    // The quick sum is too low where holes overlap, but never too high.
    (needed, land) = (least_share_left * regions[index].area(), lands[index])
    land.area() < needed and land.islands.sum(island => dry_area(island)) < needed
  })
}

// The area that's in none of its holes, added up a row at a time.
fn dry_area(island: Island) -> F64 {
  var rows = Map<Int, List<(F64, Int)>>()
  for index, ring in island.rings() {
    for edge in ring.edges() {
      for y in min(edge.from.y, edge.to.y)..max(edge.from.y, edge.to.y) {
        rows.get_or_insert(y, []).push((edge.x_at(F64(y) + 0.5), index))
      }
    }
  }

  var area = 0.0
  for _, crossings in rows {
    var inside = Set<Int>(), west = 0.0
    for (x, ring) in crossings.sorted() {
      // The first ring is the shore.
      if inside.size == 1 and inside.has(0) { area += x - west }
      if inside.has(ring) { inside.swap_remove(ring) } else { inside.add(ring) }
      west = x
    }
  }

  area
}
