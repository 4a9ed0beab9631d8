// Which names a map has room for, and the names on the drill's map, which keep clear of each other
// at any zoom.
import extra/zoomable { Zoom }
import ../map/atlas { Atlas }
import ../map/geometry { Point, sheet_height, sheet_width }
import ../map/lettering { Box, Name, View, arrange, width_of }
import ./layers { Labels, Place }
import ./sheet { buttons_size, in_view, pen_unit }

pub const pin_radius = 150

// The name of a region that has a dot is raised this far, or the dot would hide a letter.
const lift = 150

// This much of a dot has to be kept clear. The rest fits in the air around a name.
const dot_core = 30

// A region has room for its name if it's this wide for each letter, in the sheet's units at a zoom
// of one. That's a little under a usual letter's width, so a name may stick out slightly.
const room_for_a_letter = 75.0

// The regions that have room for their names at this scale.
pub fn roomy_regions(atlas: Atlas, scale: F64) -> List<Int> {
  atlas.indexes().filter(region => {
    needed = room_for_a_letter * F64(atlas.name(region).char_count())
    F64(atlas.shapes[region].bounds.width()) * scale >= needed
  })
}

// `dotted` has the regions that show a dot, and `pinned` the one that has the pin. With
// `stay_in_view`, the name of a region that's out of view comes inside.
pub view Names(
  atlas: Frozen<Atlas>,
  regions: List<Int>,
  zoom: Zoom,
  dotted: List<Int>,
  pinned: Int?,
  stay_in_view: Bool,
) {
  live unit = pen_unit(zoom)
  live shown = if stay_in_view { some(view_at(zoom, @unit)) } else { none }
  live places = places_for(atlas, regions, dotted, pinned, @unit, @shown)

  <Labels atlas={atlas} regions={regions} places={@places}/>
}

fn view_at(zoom: Zoom, unit: F64) -> View {
  bounds = in_view(zoom)
  (left, top) = in_units(Point(bounds.left, bounds.top), unit)
  (right, bottom) = in_units(Point(bounds.right, bounds.bottom), unit)
  (across, down) = buttons_size()
  View {
    box: Box { left, top, right, bottom },
    buttons: Box { left: right - across, top: bottom - down, right, bottom },
  }
}

fn places_for(
  atlas: Atlas,
  regions: [Int],
  dotted: [Int],
  pinned: Int?,
  unit: F64,
  shown: View?,
) -> List<Place> {
  names = regions.map(region => {
    (x, y) = in_units(atlas.shapes[region].heart, unit)
    width = width_of(atlas.name(region))
    Name {
      x,
      y,
      lift: if dotted.has(region) { lift } else { 0 },
      width: if shown is some(it) { min(width, it.widest_name()) } else { width },
    }
  })

  var marks = dotted.map(region => mark_at(atlas.shapes[region].heart, dot_core, unit))
  if pinned is some(region) {
    marks.push(mark_at(atlas.shapes[region].heart, pin_radius, unit))
  }

  (right, bottom) = in_units(Point(sheet_width, sheet_height), unit)
  offsets = arrange(names, marks, Box { left: 0, top: 0, right, bottom }, view: shown)
  List.filled_by(names.size, index => {
    (name, offset) = (names[index], offsets[index])
    Place { offset, width: name.width, leader: name.leader(offset) }
  })
}

fn mark_at(point: Point, radius: Int, unit: F64) -> Box {
  (x, y) = in_units(point, unit)
  Box.around(x, y, radius, radius)
}

fn in_units(point: Point, unit: F64) -> (Int, Int) {
  ((F64(point.x) / unit).round().to_int_clamped(), (F64(point.y) / unit).round().to_int_clamped())
}
