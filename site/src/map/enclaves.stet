// Works out the land that each region is left with, once those that were drawn on it are cut out.
import ./geometry { Bounds, Ring }
import ./region { Island, Region }

// One region's island, with the measures that are too slow to take for every pair.
data Piece { owner: Int, index: Int, shore: Ring, bounds: Bounds, area: F64 }

// Whether the other is drawn on all of this one, but for rounding. That never explains as much as
// 1% of `size`, which is the area of this one's region.
fn Piece.is_filled_by(self, other: Piece, size: F64) -> Bool {
  @bounds.covers(other.bounds)
    and (@area - other.area).abs() < min(@area / 10.0, size / 100.0)
    and Island { shore: @shore, holes: [other.shore] }.is_bare()
}

pub spec fn has_same_shores(region: Region, outline: Region) -> Bool {
  region.name == outline.name
    and region.islands.size == outline.islands.size
    and every index, island in outline.islands { region.islands[index].shore == island.shore }
}

// `region` has the islands of `cut`, less some that have no land.
pub spec fn has_land_of(region: Region, cut: Region) -> Bool {
  region.name == cut.name
    and (every island in region.islands { cut.islands.has(island) })
    and every island in cut.islands { region.islands.has(island) or island.is_bare() }
}

pub fn with_enclaves_cut_out(outlines: [Region]) -> List<Region> {
  claim result.size == outlines.size
  claim every index, cut in with_holes(outlines) { has_land_of(result[index], cut) }

  cut = with_holes(outlines)
  List.filled_by(outlines.size, index => without_bare_islands(cut[index], outlines[index]))
}

// A region that was drawn on top of another gets a hole to sit in, and so a border with it. An
// island that two regions have is the smaller one's, and is all hole in the other.
pub fn with_holes(outlines: [Region]) -> List<Region> {
  claim result.size == outlines.size
  claim every index, outline in outlines { has_same_shores(result[index], outline) }

  (enclaves, given_up) = share_out(outlines)
  var regions = outlines.list()
  for owner, edit region in regions {
    for index, edit island in region.islands {
      island.holes = if given_up.has((owner, index)) {
        [island.shore]
      } else {
        holes_for(island, enclaves)
      }
    }
  }

  regions
}

// The islands that stay with their regions, largest first, and those that a smaller region takes.
fn share_out(outlines: [Region]) -> (List<Piece>, Set<(Int, Int)>) {
  var pieces = List<Piece>()
  for owner, region in outlines {
    for index, island in region.islands {
      shore = island.shore
      pieces.push(Piece { owner, index, shore, bounds: shore.bounds(), area: shore.area() })
    }
  }

  sizes = outlines.map(region => region.area())
  var given_up = Set<(Int, Int)>()
  for piece in pieces {
    size = sizes[piece.owner]
    if pieces.any(other => sizes[other.owner] < size and piece.is_filled_by(other, size)) {
      given_up.add((piece.owner, piece.index))
    }
  }

  pieces.retain(piece => not given_up.has((piece.owner, piece.index)))
  pieces.sort_by(piece => -piece.area)
  (pieces, given_up)
}

fn holes_for(island: Island, enclaves: [Piece]) -> List<Ring> {
  bounds = island.shore.bounds()
  var cut = island
  for enclave in enclaves {
    if not bounds.covers(enclave.bounds) or enclave.shore == island.shore { continue }

    // A lake that's inside the enclave goes with it.
    inside = Island { shore: enclave.shore }
    lakes =
      cut.holes.filter(hole => enclave.bounds.covers(hole.bounds()) and inside.surrounds(hole))
    cut.holes.retain(hole => not lakes.has(hole))
    if cut.surrounds(enclave.shore) {
      cut.holes.push(enclave.shore)
    } else {
      cut.holes.append(lakes)
    }
  }

  cut.holes
}

// A region has to have an island, so one that has no land at all keeps them.
fn without_bare_islands(cut: Region, outline: Region) -> Region {
  claim has_land_of(result, cut)

  // An atoll that was drawn with next to no land is still there.
  islands = cut.islands.filter(island => outline.islands.has(island) or not island.is_bare())
  if islands.is_empty() { cut } else { Region { ..cut, islands } }
}
