import ../map/atlas { Atlas }
import ../map/region { Region }
import ../map/samples { land, ring }
import ./lines { write_lines }

fn pasted_back(regions: [Region]) -> List<Region> {
  if read_pasted(write_lines(regions)) is :ready(fitted) { fitted.regions } else { [] }
}

test "a small tracing keeps its borders when it's downloaded and opened again" {
  regions = [
    land("Slope", [ring([(0, 0), (300, 100), (0, 100)])]),
    land("Ledge", [ring([(100, 33), (250, 83), (250, 0)])]),
  ]
  expect Atlas(regions).neighbors(0) == [1]
  expect Atlas(pasted_back(regions)).neighbors(0) == [1]
}
