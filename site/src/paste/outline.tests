import ../map/atlas { Atlas }

// A cell of a grid that's bent so much that some of its corners are very sharp.
fn wavy_cell(column: Int, row: Int) -> Outline {
  ring = List.filled_by(400, step => {
    across = min(step, 300 - step).clamp(0, 100)
    down = min(step - 100, 400 - step).clamp(0, 100)
    (x, y) = (F64(100 * column + across) * 0.03, F64(100 * row + down) * 0.03)
    Position {
      x: 0.95 * (x + 0.25 * (2.1 * y).sin() + 0.05 * (23.0 * y + 7.0 * x).sin()),
      y: y + 0.25 * (1.7 * x).sin() + 0.05 * (19.0 * x + 5.0 * y).sin(),
    }
  })

  Outline { name: "{column} by {row}", rings: [ring] }
}

test "rounding a map of 96,000 corners neither loses a border nor makes one from a corner" {
  set_time_limit(120s)
  atlas = Atlas(fit(List.filled_by(20 * 12, cell => wavy_cell(cell / 12, cell % 12))).regions)
  expect atlas.borders.size == 19 * 12 + 20 * 11
  expect atlas.borders.all(border => border.second - border.first is 1 | 12)
}

test "even tangled, overlapping scribbles make an atlas that agrees with itself" (
  scribbles: List<List<(u8, u8)>>,
) {
  set_time_limit(120s)
  outlines = List.filled_by(min(scribbles.size, 6), index => Outline {
    name: "Region {index % 4}",
    rings: [scribbles[index].map(((x, y)) => Position { x: F64(x), y: F64(y) })],
  })

  atlas = Atlas(fit(outlines).regions)
  for first in atlas.indexes() {
    for second in atlas.indexes() {
      expect atlas.relation(first, second) == atlas.relation(second, first)
    }
  }
}
