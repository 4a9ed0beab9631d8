// Finds the regions that others leave next to no land, such as a country under all of its
// provinces.
import ./enclaves { lands_of }
import ./land { Land }
import ./region { Region }

const least_share_left = 0.01

// The regions that stay, the land of each, and the names of the others.
pub data Uncovered { regions: List<Region>, lands: List<Land>, covered: List<Text> = [] }

pub fn leave_out_covered(take regions: List<Region>) -> Uncovered {
  var left = Uncovered { lands: lands_of(regions), regions }

  // Leaving one out can change what's cut out of the rest.
  loop {
    covered = covered_among(left.regions, left.lands)
    if covered.is_empty() { return left }
    left.covered.append(covered.map(index => left.regions[index].name))
    for index in reverse covered { left.regions.remove(index) }
    left.lands = lands_of(left.regions)
  }
}

fn covered_among(regions: [Region], lands: [Land]) -> List<Int> {
  List.filled_by(lands.size, index => index).filter(index => {
    // The quick area is never too high, so it spares most regions the slow one.
    (needed, land) = (least_share_left * regions[index].area(), lands[index])
    land.area() < needed and land.islands.sum(island => island.dry_area()) < needed
  })
}
