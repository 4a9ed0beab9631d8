import ../map/atlas { Atlas }
import ../map/geometry { Point, Ring }
import ../map/region { Region }
import ../map/samples { barely_joined, land, pasted, ring, widened }
import ./lines { write_lines }

fn pasted_back(regions: [Region]) -> List<Region> {
  if read_pasted(write_lines(regions)) is :ready(fitted) { fitted.regions } else { [] }
}

test "a small tracing keeps its borders when it's downloaded and opened again" {
  regions = [
    land("Slope", [ring([(0, 0), (300, 100), (0, 100)])]),
    land("Ledge", [ring([(100, 33), (250, 83), (250, 0)])]),
  ]
  expect Atlas(regions).neighbors(0) == [1]
  expect Atlas(pasted_back(regions)).neighbors(0) == [1]
}

test "a download opens as the very same map" (triangles: List<(Point, Point, Point)>) {
  name = each("Ward", "\{Ward}", "Ward: 1,2 | 3")
  shores = triangles.filter_map(((a, b, c)) => Ring.through([a, b, c]))
  if shores.size < fewest_regions { return }
  regions = List.filled_by(shores.size, index => land("{name} {index}", [shores[index]]))
  expect pasted_back(regions) == regions
}

test "a download is fitted again if she adds a region that's off the sheet" {
  text = "{fitted_heading}\nWest: 0,0 10000,0 0,10000\nEast: 10000,0 20000,0 10000,10000"
  :ready(fitted) = read_pasted(text) else panic("it can be read")
  expect fitted.regions[1].rings() == [ring([(5000, 1175), (9650, 1175), (5000, 5825)])]
}

test "picking a region that has a short edge in common is next door, and a corner isn't enough" {
  expect Atlas(pasted(widened(barely_joined))).relation(2, 3) == :next_door
  cornered = "A: 100,20 110,20 110,29.6 110,30 100,30\nB: 110,30 120,30 120,40 110,40"
  expect Atlas(pasted(widened(cornered))).borders == []
}
