import ../map/atlas { Atlas }
import ../map/land { clicked }

test "every continent has sixteen named regions, with lookalikes and islands" (seed: u32) {
  set_time_limit(120s)
  atlas = Atlas(invent_continent(seed).regions)
  expect Set.of(atlas.lands.map(region => region.name[0])).size == 16
  expect atlas.lands.any(region => region.islands.size > 1)
  expect atlas.indexes().any(region => not atlas.lookalikes(region).is_empty())
  for index, shape in atlas.shapes {
    expect clicked(atlas.lands, shape.heart, 0.0) == index
    expect atlas.lands.count(region => region.holds(shape.heart)) == 1
  }
}

test "a seed always gives the same continent, and another gives a different one" {
  expect invent_continent(7) == invent_continent(7)
  expect invent_continent(7).regions != invent_continent(8).regions
}

test "no land on the fifteenth continent belongs to two regions" {
  set_time_limit(120s)
  regions = invent_continent(15).regions
  points = List.filled_by(100 * 70, index => Point(index % 100 * 100, index / 100 * 100))
  expect points.filter(
    point => regions.count(region => region.islands.any(it => it.holds(point))) > 1
  ) == []
}
