// Works out the land that each region is left with. A region that was drawn on top of another gets
// a hole to sit in, and so a border with it. fates.stet decides which islands that's done to.
import ./fates { Fate, fates_of }
import ./geometry { Ring }
import ./land { Cut, Land }
import ./region { Island, Region }

pub spec fn has_same_shores(cuts: [Cut], region: Region) -> Bool {
  cuts.size == region.islands.size
    and every index, island in region.islands { cuts[index].island.shore == island.shore }
}

// `land` has the islands of `cuts`, less some that are bare.
pub spec fn has_land_of(land: Land, cuts: [Cut]) -> Bool {
  (every island in land.islands {
    any cut in cuts { cut.island == island }
  }) and every cut in cuts { land.islands.has(cut.island) or cut.island.is_bare() }
}

pub fn lands_of(regions: [Region]) -> List<Land> {
  claim result.size == regions.size
  claim every index, cuts in cuts_of(regions) {
    result[index].name == regions[index].name and has_land_of(result[index], cuts)
  }

  cuts = cuts_of(regions)
  List.filled_by(regions.size, index => land_after(regions[index], cuts[index]))
}

// For each region, a cut for each of its islands.
pub fn cuts_of(regions: [Region]) -> List<List<Cut>> {
  claim result.size == regions.size
  claim every index, region in regions { has_same_shores(result[index], region) }

  fates = fates_of(regions)
  List.filled_by(regions.size, owner => {
    islands = regions[owner].islands
    List.filled_by(islands.size, index => cut_of(islands[index], fates[owner][index]))
  })
}

fn cut_of(island: Island, fate: Fate) -> Cut {
  claim result.island.shore == island.shore

  shore = island.shore
  match fate {
    :untouched => Cut { island }
    :may_host(enclaves) => Cut { island: Island { shore, holes: holes_for(island, enclaves) } }
    :lost => Cut { island: Island { shore, holes: [shore] }, is_lost: true }
  }
}

// The island's lakes, and a hole for each of `enclaves` that's on its land.
fn holes_for(island: Island, enclaves: [Ring]) -> List<Ring> {
  var holes = island.holes.map(hole => (hole.bounds(), hole)), host = Island { shore: island.shore }
  for shore in enclaves {
    // A lake that's inside the enclave goes with it.
    (inside, bounds) = (Island { shore }, shore.bounds())
    nearby = holes.filter(it => it.0.is_near(bounds, 0)).map(it => it.1)
    lakes = nearby.filter(hole => inside.surrounds(hole))
    host.holes = nearby.filter(hole => not lakes.has(hole))
    if not host.has_room_for(shore) { continue }
    holes.retain(it => not lakes.has(it.1))
    holes.push((bounds, shore))
  }

  holes.map(it => it.1)
}

fn land_after(region: Region, cuts: [Cut]) -> Land {
  claim result.name == region.name and has_land_of(result, cuts)

  // An atoll that was drawn with next to no land is still there.
  kept = cuts.filter(cut => not cut.island.is_bare() or region.islands.has(cut.island))

  // A region has to be somewhere, so one that has no land at all keeps its bare islands.
  if kept.is_empty() { Land(region, cuts) } else { Land(region, kept) }
}
