// Borders that are too short to be told from a smeared corner by measuring, but are known to be real.
import ./geometry { Edge }
import ./region { Region }

// Both regions had this edge as they were pasted, and both still have land beside it.
pub spec fn is_seam_between(stretch: Edge, first: Region, second: Region) -> Bool {
  stretch.is_part_of(first.edges())
    and stretch.is_part_of(second.edges())
    and any seam in first.seams { second.seams.has(seam) and seam.edge() == stretch }
}

// `ours` and `theirs` are the two regions' edges.
pub fn seams_between(first: Region, second: Region, ours: [Edge], theirs: [Edge]) -> List<Edge> {
  proved require ours == first.edges() and theirs == second.edges()

  claim every stretch: Edge { result.has(stretch) == is_seam_between(stretch, first, second) }

  common = first.seams.filter(seam => second.seams.has(seam)).map(seam => seam.edge())
  common.filter(edge => edge.is_part_of(ours) and edge.is_part_of(theirs))
}
