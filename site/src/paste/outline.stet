// Outlines as they were pasted, in coordinates of their own, and how they're fitted to the sheet.
import unicode
import ../map/geometry { Point, Ring, sheet_height, sheet_width }
import ../map/region { Region, nest }
import ../map/spelling { identity }

const margin = 350

// y grows downward, as it does on the sheet.
pub data Position { x: F64, y: F64 }
pub data Outline { name: Text, rings: List<List<Position>> }

pub data Unreadable { reason: Text }

// `left_out` names the outlines that enclose nothing at the sheet's scale.
pub data Fitted { regions: List<Region> = [], left_out: List<Text> = [] }

// Outlines that were fitted before stay where they are, unless some have strayed off the sheet.
pub fn fit(take outlines: List<Outline>, was_fitted: Bool = false) -> Fitted {
  positions = outlines.flat_map(outline => outline.rings.flatten())
  frame = if was_fitted and positions.all(is_on_sheet) { whole_sheet } else { Frame(positions) }
  var fitted = Fitted {}
  for outline in merged_by_name(outlines) {
    rings =
      outline.rings.filter_map(ring => Ring.through(ring.map(position => frame.place(position))))
    islands = nest(rings)
    if islands.is_empty() {
      fitted.left_out.push(outline.name)
    } else {
      fitted.regions.push(Region { name: outline.name, islands })
    }
  }

  fitted
}

// Outlines that have the same name are islands of one region.
fn merged_by_name(take outlines: List<Outline>) -> List<Outline> {
  var by_name = Map<Text, Outline>()
  for outline in take outlines {
    name = unicode.trim(outline.name)
    by_name.get_or_insert(identity(name), Outline { name, rings: [] }).rings.extend(outline.rings)
  }

  by_name.values()
}

pub data Extent { middle: F64, length: F64 }

pub fn Extent.new(numbers: [F64]) -> Extent {
  (least, most) = (numbers.min() else 0.0, numbers.max() else 0.0)
  Extent { middle: (least + most) / 2.0, length: most - least }
}

type Frame { middle: Position, scale: F64 }

const whole_sheet = Frame {
  middle: Position { x: F64(sheet_width / 2), y: F64(sheet_height / 2) },
  scale: 1.0,
}

fn is_on_sheet(position: Position) -> Bool {
  0.0 <= position.x <= F64(sheet_width) and 0.0 <= position.y <= F64(sheet_height)
}

fn Frame.new(positions: [Position]) -> Frame {
  across = Extent(positions.map(position => position.x))
  down = Extent(positions.map(position => position.y))
  (width, height) = (F64(sheet_width - 2 * margin), F64(sheet_height - 2 * margin))
  Frame {
    middle: Position { x: across.middle, y: down.middle },
    scale: min(width / across.length, height / down.length),
  }
}

fn Frame.place(self, position: Position) -> Point {
  x = F64(sheet_width / 2) + (position.x - @middle.x) * @scale
  y = F64(sheet_height / 2) + (position.y - @middle.y) * @scale
  Point.nearest(x, y)
}
