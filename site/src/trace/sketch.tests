import ../map/atlas { Atlas }
import ../map/samples { alone, box, outlined, ring }
import ./snapping { snapped }

// West has a zigzag for its east side.
fn beside_west(clicks: [(Int, Int)]) -> Sketch {
  west = ring([(0, 0), (1000, 0), (1200, 300), (900, 600), (1000, 1000), (0, 1000)])
  Sketch { regions: [outlined("West", [west])], clicks: clicks.map(((x, y)) => Point(x, y)) }
}

test "a click snaps to a corner before an edge, and to neither from afar" {
  rings = [box(0, 0, 1000, 1000)]
  expect snapped(Point(1005, 60), rings, 100.0) == Point(1000, 0)
  expect snapped(Point(1060, 500), rings, 100.0) == Point(1000, 500)
  expect snapped(Point(1101, 500), rings, 100.0) == Point(1101, 500)
}

test "an outline follows the border between two clicks on it, whichever way she goes" {
  clicks: List<(Int, Int)> = [(1100, 150), (2000, 0), (2000, 1000), (1000, 1000)]
  var sketch = beside_west(if each(true, false) { clicks } else { clicks.reversed() })
  sketch.close_outline(" East ")
  corners = sketch.regions[1].islands[0].shore.corners
  expect corners.size == 6 and corners.has(Point(1200, 300)) and corners.has(Point(900, 600))
  expect sketch.regions[1].name == "East" and Atlas(sketch.regions).neighbors(0) == [1]
}

test "a name that's used again adds an island" {
  var sketch = beside_west([(3000, 0), (3500, 0), (3500, 500)])
  sketch.close_outline("west")
  expect sketch.regions.map(region => (region.name, region.islands.size)) == [("West", 2)]
}

test "an outline that's flat, tangled or nameless is refused" {
  (clicks, name, refusal) = each(
    ([(3000, 0), (3100, 0), (3200, 0), (3300, 0), (3400, 0)], "East", Refusal.no_area),
    ([(3000, 0), (3450, 900), (3900, 0), (3900, 500), (3000, 500)], "East", Refusal.tangled),
    ([(3000, 0), (3900, 0), (3900, 900), (3400, 900), (3000, 500)], " ", Refusal.no_name),
  )

  var sketch = beside_west(clicks)
  expect sketch.close_outline(name) fails refusal
}

test "a bow tie is accepted, even or not" {
  var sketch = beside_west([(3000, 0), (3900, 900), (3900, 0), (3000, each(900, 500))])
  sketch.close_outline("Bow")
  expect alone(sketch.regions[1]).holds(Point(3100, 300))
    and alone(sketch.regions[1]).holds(Point(3800, 300))
}

test "a region can't be renamed after another" {
  var sketch = beside_west([(3000, 0), (3500, 0), (3500, 500)])
  sketch.close_outline("east")
  expect sketch.rename(1, "WEST") fails :name_taken
  sketch.rename(1, "East")
  expect sketch.regions.map(region => region.name) == ["West", "East"]
}
