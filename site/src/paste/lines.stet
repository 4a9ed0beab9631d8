// Outlines as lines of text, as in "Arden: 0,0 4,0 4,3 | 6,0 7,0 7,1". A bar begins another ring.
import ../map/geometry { Point }
import ../map/region { Region }
import ../units/units { Units }
import ./outline { ListedSeam, Outline, Position, Unreadable }
import ./unit_lines { is_unit_line, write_units }

// A download begins with this line, since fitting it again would change which outlines meet.
pub const fitted_heading: Str = "Already fitted to the sheet"

// A download lists a region's seams after its rings, as in "| seam 1 4,0 4,3".
const seam_word = "seam "

pub fn read_lines(text: Str) -> List<Outline> {
  var outlines = List<Outline>()
  for index, line in text.lines() {
    if line.is_blank() or line.trim() == fitted_heading or is_unit_line(line) { continue }
    outlines.push(read_line(line) catch problem {
      fail Unreadable { reason: "Line {index + 1} {problem.reason}." }
    })
  }

  outlines
}

fn read_line(line: Str) -> Outline {
  (name, some(parts)) = line.cut_last(':')
    else fail Unreadable { reason: "needs a name, a colon and then the corners" }
  if name.is_blank() { fail Unreadable { reason: "needs a name before its colon" } }
  var outline = Outline { name, rings: [] }
  for part in parts.split('|') {
    match part.trim().strip_prefix(seam_word) {
      some(seam) => outline.seams.push(read_seam(seam))
      none => outline.rings.push(read_ring(part))
    }
  }

  outline
}

fn read_seam(text: Str) -> ListedSeam {
  (word, ends) = text.cut(' ')
  if word.to_int() is some(number) and read_positions(ends else "") is [from, to] {
    return ListedSeam { number, from, to }
  }

  fail Unreadable { reason: "has a seam without its number and its two ends" }
}

fn read_ring(text: Str) -> List<Position> {
  corners = read_positions(text)
  if corners.size < 3 {
    fail Unreadable { reason: "has an outline with fewer than three corners" }
  }

  corners
}

fn read_positions(text: Str) -> List<Position> {
  var numbers = List<F64>()
  spaced = text.replace(",", " ")
  for word in spaced.words() {
    number = word.to_float() else F64.nan()
    if not number.is_finite() {
      fail Unreadable { reason: "has “{word.first_bytes(20)}” where a number should be" }
    }

    numbers.push(number)
  }

  if numbers.size % 2 == 1 { fail Unreadable { reason: "has an x without its y" } }
  List.filled_by(numbers.size / 2, corner => Position {
    x: numbers[2 * corner],
    y: numbers[2 * corner + 1],
  })
}

pub fn write_lines(regions: [Region], units: Units = Units()) -> Text {
  var text = "{fitted_heading}\n"
  for region in regions {
    rings = region.rings().map(ring => write_points(ring.corners))
    seams =
      region.seams.map(seam => "{seam_word}{seam.number} {write_points([seam.from, seam.to])}")
    text.add("{region.name}: {(rings + seams).join(" | ")}\n")
  }

  text + write_units(units)
}

fn write_points(points: [Point]) -> Text { points.map(point => "{point.x},{point.y}").join(" ") }
