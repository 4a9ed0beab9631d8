// Outlines from a GeoJSON FeatureCollection.
import json { Node }
import ./outline { Extent, Outline, Position, Unreadable }

// These are sketches from memory, and not survey data.
pub const american_west: Str = embed "west.geojson"

// Features that have no area, such as cities and rivers, are passed over.
pub fn read_geojson(text: Str) -> List<Outline> {
  outlines = features(text) catch problem {
    fail Unreadable { reason: "That can’t be read as a GeoJSON FeatureCollection: {problem}." }
  }

  projected(outlines)
}

fn features(text: Str) -> List<Outline> {
  document = json.parse(text)
  var outlines = List<Outline>()
  for feature in document.at("features").items() {
    rings = rings_of(feature.at("geometry"))
    if rings.is_empty() { continue }
    name = name_in(feature.at("properties")) else fail feature.error("has no name")
    outlines.push(Outline { name, rings })
  }

  outlines
}

fn rings_of(geometry: Node) -> List<List<Position>> {
  coordinates = geometry.at("coordinates")
  match geometry.at("type").as_text() else "" {
    "Polygon" => polygon(coordinates)
    "MultiPolygon" => coordinates.list(part => polygon(part)).flatten()
    "GeometryCollection" => geometry.at("geometries").list(part => rings_of(part)).flatten()
    else => []
  }
}

fn polygon(rings: Node) -> List<List<Position>> {
  rings.list(ring => ring.list(pair => Position {
    x: pair.item(0).float(),
    y: -pair.item(1).float(),
  }))
}

// Files differ on which property has the name, so this takes the likeliest that holds any text.
fn name_in(properties: Node) -> Text? {
  var candidates = List<(Int, Text)>()
  for member in try properties.as_object() {
    text = member.value.as_text() else continue
    if not text.is_blank() {
      candidates.push((rank(member.name.lower_ascii()), text.words().list().join(" ")))
    }
  }

  candidates.min_by(candidate => candidate.0).map(candidate => candidate.1)
}

// In a file of provinces, name_0 is usually the country and name_1 the province.
fn rank(property: Str) -> Int {
  usual: [Str] = ["name", "name_3", "name_2", "name_1", "admin", "nom", "nombre", "nome"]
  usual.find(property) else if property.contains("name") { usual.size } else { usual.size + 1 }
}

// Makes east-west distances true at the map's middle latitude. Coordinates that can't be degrees
// have been projected already.
fn projected(take outlines: List<Outline>) -> List<Outline> {
  rings = outlines.flat_map(outline => outline.rings)
  positions = rings.flatten()
  if positions.any(position => position.x.abs() > 360.0 or position.y.abs() > 90.1) {
    return outlines
  }

  squeeze = Extent(positions.map(position => position.y)).middle.to_radians().cos()
  is_pacific = width(rings.flat_map(past_date_line)) < width(positions) - 60.0
  for edit outline in outlines {
    for edit ring in outline.rings {
      if is_pacific { ring = past_date_line(ring) }
      for edit position in ring { position.x *= squeeze }
    }
  }

  outlines
}

fn width(positions: [Position]) -> F64 { Extent(positions.map(position => position.x)).length }

// Moves a western ring once around the globe, so that Alaska stays beside its farthest islands.
fn past_date_line(ring: List<Position>) -> List<Position> {
  turn = if ring.all(position => position.x < 0.0) { 360.0 } else { 0.0 }
  ring.map(position => Position { ..position, x: position.x + turn })
}
