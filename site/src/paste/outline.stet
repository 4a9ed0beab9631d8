// Outlines as they were pasted, in coordinates of their own, and how they're fitted to the sheet.
import unicode
import ../map/covering { Uncovered, leave_out_covered }
import ../map/geometry { Point, Ring, sheet_height, sheet_width }
import ../map/region { Region, Seam, nest }
import ../map/spelling { identity }
import ./seams { add_seams }

const margin = 350

// y grows downward, as it does on the sheet.
pub data Position { x: F64, y: F64 }

// Only a download lists its seams.
pub data ListedSeam { number: Int, from: Position, to: Position }
pub data Outline { name: Text, rings: List<List<Position>>, seams: List<ListedSeam> = [] }

pub data Unreadable { reason: Text }

// Outlines are left out for two reasons. `too_small` names those that enclose nothing at the
// sheet's scale, and `covered` those that others cover.
pub data Fitted { regions: List<Region> = [], too_small: List<Text> = [], covered: List<Text> = [] }

// Outlines that were fitted before stay where they are, unless some have strayed off the sheet.
pub fn fit(take outlines: List<Outline>, was_fitted: Bool = false) -> Fitted {
  positions = outlines.flat_map(outline => outline.rings.flatten())
  frame = if was_fitted and positions.all(is_on_sheet) { whole_sheet } else { Frame(positions) }
  var fitted = Fitted {}, drawn = List<Outline>()
  for outline in merged_by_name(outlines) {
    if frame.region(outline) is some(region) {
      fitted.regions.push(region)
      drawn.push(outline)
    } else {
      fitted.too_small.push(outline.name)
    }
  }

  Uncovered { regions, lands, covered } = leave_out_covered(fitted.regions)
  drawn.retain(outline => not covered.has(outline.name))
  fitted = Fitted { ..fitted, regions, covered }

  // A download has been rounded already, so a short edge in common may be just a smeared corner.
  if not was_fitted { add_seams(edit fitted.regions, drawn, lands, frame) }
  fitted
}

// Outlines that have the same name are islands of one region.
fn merged_by_name(take outlines: List<Outline>) -> List<Outline> {
  var by_name = Map<Text, Outline>()
  for outline in take outlines {
    name = unicode.trim(outline.name)
    edit merged = by_name.get_or_insert(identity(name), Outline { name, rings: [] })
    merged.rings.extend(outline.rings)
    merged.seams.extend(outline.seams)
  }

  by_name.values()
}

pub data Extent { middle: F64, length: F64 }

pub fn Extent.new(numbers: [F64]) -> Extent {
  (least, most) = (numbers.min() else 0.0, numbers.max() else 0.0)
  Extent { middle: (least + most) / 2.0, length: most - least }
}

pub type Frame { middle: Position, scale: F64 }

const whole_sheet = Frame {
  middle: Position { x: F64(sheet_width / 2), y: F64(sheet_height / 2) },
  scale: 1.0,
}

fn is_on_sheet(position: Position) -> Bool {
  0.0 <= position.x <= F64(sheet_width) and 0.0 <= position.y <= F64(sheet_height)
}

fn Frame.new(positions: [Position]) -> Frame {
  across = Extent(positions.map(position => position.x))
  down = Extent(positions.map(position => position.y))
  (width, height) = (F64(sheet_width - 2 * margin), F64(sheet_height - 2 * margin))
  Frame {
    middle: Position { x: across.middle, y: down.middle },
    scale: min(width / across.length, height / down.length),
  }
}

pub fn Frame.place(self, position: Position) -> Point {
  x = F64(sheet_width / 2) + (position.x - @middle.x) * @scale
  y = F64(sheet_height / 2) + (position.y - @middle.y) * @scale
  Point.nearest(x, y)
}

// Whether its corners are in a line as they were pasted. Rounding would open that into a sliver.
fn is_flat(ring: [Position]) -> Bool {
  start = ring.first() else return true
  steps = ring.map(position => (position.x - start.x, position.y - start.y))
  (across, down) = steps.max_by(((x, y)) => x.abs() + y.abs()) else return true
  length = across.hypot(down)
  length == 0.0
    or steps.all(((x, y)) => (across / length * y - down / length * x).abs() <= 1e-9 * length)
}

// Returns none if the outline encloses nothing at the sheet's scale.
fn Frame.region(self, outline: Outline) -> Region? {
  rings = outline.rings
    .filter(ring => not is_flat(ring))
    .filter_map(ring => Ring.through(ring.map(position => @place(position))))
  islands = nest(rings)
  if islands.is_empty() { return none }
  seams = outline.seams.map(seam => Seam {
    number: seam.number,
    from: @place(seam.from),
    to: @place(seam.to),
  })

  Region { name: outline.name, islands, seams }
}
