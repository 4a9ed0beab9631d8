import ../map/atlas { Atlas }
import ./outline { fit }

fn collection(features: [Text]) -> Text { `{"features":[` + features.join(",") + "]}" }

fn feature(properties: Str, ring: Str = "[0,0],[1,0],[1,1]") -> Text {
  `{"properties":` + properties + `,"geometry":{"type":"Polygon","coordinates":[[` + ring + "]]}}"
}

test "the western states have their real neighbors, and none across the Four Corners" {
  atlas = Atlas(fit(read_geojson(american_west)).regions)
  borders = atlas.indexes().map(state => {
    "{atlas.name(state)}: {atlas.neighbor_names(state).join(", ")}"
  })

  expect borders == [
    "Arizona: California, Nevada, New Mexico, Utah",
    "California: Arizona, Nevada, Oregon",
    "Colorado: New Mexico, Utah, Wyoming",
    "Idaho: Montana, Nevada, Oregon, Utah, Washington, Wyoming",
    "Montana: Idaho, Wyoming",
    "Nevada: Arizona, California, Idaho, Oregon, Utah",
    "New Mexico: Arizona, Colorado",
    "Oregon: California, Idaho, Nevada, Washington",
    "Utah: Arizona, Colorado, Idaho, Nevada, Wyoming",
    "Washington: Idaho, Oregon",
    "Wyoming: Colorado, Idaho, Montana, Utah",
  ]
  expect atlas.lands[1].islands.size == 4
}

test "north is up, and a degree of longitude is half as long at 60 degrees" {
  ring = read_geojson(collection([feature(`{"name":"A"}`, "[0,59],[2,59],[0,61]")]))[0].rings[0]
  expect ring[1].x.is_near(1.0, 0.0001) and ring[2].y < ring[0].y
}

test "islands on both sides of the date line stay together" {
  east = feature(`{"name":"A"}`, "[178,-1],[179,-1],[179,1]")
  west = feature(`{"name":"B"}`, "[-179,-1],[-178,-1],[-178,1]")
  expect width(read_geojson(collection([east, west])).flat_map(outline => outline.rings[0])) == 4.0
}

test "the name is found under its usual properties" {
  properties = each(
    `{"iso":"X","name_long":"Republic","NAME":"Right"}`,
    `{"NAME_0":"Country","NAME_1":"Right"}`,
    `{"code":"X","shapeName":" Right\n"}`,
    `{"id":7,"name":"","state":"Right"}`,
  )
  expect read_geojson(collection([feature(properties)]))[0].name == "Right"
}

test "a city is passed over, but a nameless or broken outline is refused" {
  expect read_geojson(collection([
    `{"geometry":{"type":"Point","coordinates":[1,2]}}`,
    `{"geometry":null}`,
  ])) == []
  expect read_geojson(collection([feature("null")])) fails Unreadable { .. }
  expect read_geojson(collection([feature(`{"name":"A"}`, "[0],[1,1]")])) fails Unreadable { .. }
  expect read_geojson(`{"features":[`) fails Unreadable { .. }
}

fn read_geometry(geometry: Str) -> List<Outline> {
  read_geojson(collection([`{"properties":{"name":"A"},"geometry":` + geometry + "}"]))
}

test "a region that's a GeometryCollection is read" {
  outlines = read_geometry(
    `{"type":"GeometryCollection","geometries":[{"type":"LineString","coordinates":[[0,0],[1,1]]},`
      + `{"type":"Polygon","coordinates":[[[0,0],[1,0],[1,1]]]}]}`
  )
  expect outlines.map(outline => (outline.name, outline.rings.size)) == [("A", 1)]
}

// These are all the types that GeoJSON has, apart from a collection of them.
table Geometry | type_name: Str    | coordinates: Str                                | rings: Int {
  point        | "Point"           | "[0,0]"                                         | 0
  points       | "MultiPoint"      | "[[0,0],[1,0],[1,1]]"                           | 0
  line         | "LineString"      | "[[0,0],[1,0],[1,1]]"                           | 0
  lines        | "MultiLineString" | "[[[0,0],[1,0],[1,1]]]"                         | 0
  polygon      | "Polygon"         | "[[[0,0],[1,0],[1,1]]]"                         | 1
  polygons     | "MultiPolygon"    | "[[[[0,0],[1,0],[1,1]]],[[[2,0],[3,0],[3,1]]]]" | 2
}

test "every ring is read, however its geometries are nested" (parts: List<(Geometry, Bool)>) {
  var members = List<Text>(), rings = 0
  for (part, is_nested) in parts.first_items(10) {
    members.push("\{\"type\":\"{part.type_name}\",\"coordinates\":{part.coordinates}}")
    rings += part.rings
    if is_nested { members = [gathered(members)] }
  }

  expect read_geometry(gathered(members)).sum(outline => outline.rings.size) == rings
}

fn gathered(members: [Text]) -> Text {
  `{"type":"GeometryCollection","geometries":[` + members.join(",") + "]}"
}

test "collections that are nested without end are refused" {
  opening = `{"type":"GeometryCollection","geometries":[`
  expect read_geometry(opening.repeat(20_000) + "]}".repeat(20_000)) fails Unreadable { .. }
}
