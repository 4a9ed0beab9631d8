// Outlines as lines of text, as in "Arden: 0,0 4,0 4,3 | 6,0 7,0 7,1". A bar begins another ring.
import ../map/region { Region }
import ./outline { Outline, Position, Unreadable }

// A download begins with this line, since fitting it again would change which outlines meet.
pub const fitted_heading: Str = "Already fitted to the sheet"

pub fn read_lines(text: Str) -> List<Outline> {
  var outlines = List<Outline>()
  for index, line in text.lines() {
    if line.is_blank() or line.trim() == fitted_heading { continue }
    outlines.push(read_line(line) catch problem {
      fail Unreadable { reason: "Line {index + 1} {problem.reason}." }
    })
  }

  outlines
}

fn read_line(line: Str) -> Outline {
  (name, some(rings)) = line.cut_last(':')
    else fail Unreadable { reason: "needs a name, a colon and then the corners" }
  if name.is_blank() { fail Unreadable { reason: "needs a name before its colon" } }
  Outline { name, rings: rings.split('|').list().map(ring => read_ring(ring)) }
}

fn read_ring(text: Str) -> List<Position> {
  var numbers = List<F64>()
  spaced = text.replace(",", " ")
  for word in spaced.words() {
    number = word.to_float() else F64.nan()
    if not number.is_finite() {
      fail Unreadable { reason: "has “{word.first_bytes(20)}” where a number should be" }
    }

    numbers.push(number)
  }

  if numbers.size % 2 == 1 { fail Unreadable { reason: "has an x without its y" } }
  if numbers.size < 6 {
    fail Unreadable { reason: "has an outline with fewer than three corners" }
  }

  List.filled_by(numbers.size / 2, corner => Position {
    x: numbers[2 * corner],
    y: numbers[2 * corner + 1],
  })
}

pub fn write_lines(regions: [Region]) -> Text {
  var text = "{fitted_heading}\n"
  for region in regions {
    rings =
      region.rings().map(ring => ring.corners.map(corner => "{corner.x},{corner.y}").join(" "))
    text.add("{region.name}: {rings.join(" | ")}\n")
  }

  text
}
