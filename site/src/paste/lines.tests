import ../map/atlas { Atlas }
import ../map/samples { box, woods }
import ./outline { fit }

test "outlines are centered on the sheet, and keep their proportions" {
  fitted = fit(read_lines("West: -1,0 0,0 0,1 -1,1\r\n\n  East : 0 0 1 0 1 1 0 1"))
  expect fitted.regions.map(region => region.name) == ["West", "East"]
  expect fitted.regions.map(region => region.rings())
    == [[box(350, 1175, 4650, 4650)], [box(5000, 1175, 4650, 4650)]]
}

test "a bar or a repeated name adds an island, and a ring inside another is a hole" {
  fitted =
    fit(read_lines("Isles: 0,0 9,0 0,9 | 1,1 2,1 1,2 | 20,0 21,0 20,1\nISLES: 30,0 31,0 30,1"))
  expect fitted.regions.size == 1
  expect fitted.regions[0].islands.map(island => island.holes.size) == [1, 0, 0]
}

test "an outline that's too small to draw is reported" {
  fitted = fit(read_lines("Big: 0,0 1000000,0 0,1000000\nSpeck: 0,0 1,0 0,1\nDot: 5,5 5,5 5,5"))
  expect fitted.too_small == ["Speck", "Dot"]
  expect fit(read_lines("Dot: 5,5 5,5 5,5")).too_small == ["Dot"]
}

test "a mistake is reported with its line" {
  (line, reason) = each(
    ("B 0,0 1,0 1,1", "Line 3 needs a name, a colon and then the corners."),
    (": 0,0 1,0 1,1", "Line 3 needs a name before its colon."),
    ("B: 0,0 1,o 1,1", "Line 3 has “o” where a number should be."),
    ("B: 0,0 1,0 1,1 7", "Line 3 has an x without its y."),
    ("B: 0,0 1,0", "Line 3 has an outline with fewer than three corners."),
    ("B: 0,0 1,0 1,1 | seam 1 0,0", "Line 3 has a seam without its number and its two ends."),
  )

  said = { "{read_lines("A: 0,0 1,0 1,1\n\n{line}").size}" } catch problem { problem.reason }
  expect said == reason
}

test "any positions can be fitted" (outlines: List<Outline>) {
  fitted = fit(outlines)
  expect fitted.regions.size + fitted.too_small.size <= outlines.size
}

test "a map that's written out and pasted back has the same neighbors" {
  (before, after) = (Atlas(woods()), Atlas(fit(read_lines(write_lines(woods()))).regions))
  for region in before.indexes() {
    expect after.name(region) == before.name(region)
      and after.neighbors(region) == before.neighbors(region)
  }
}

test "provinces whose names differ only by an accent stay apart" {
  fitted = fit(read_lines("Shānxī: 0,0 1,0 1,1\nShǎnxī: 0,0 1,1 0,1"))
  expect fitted.regions.map(region => region.name) == ["Shānxī", "Shǎnxī"]
}
