import random

const sheet = Box { left: 0, top: 0, right: 10_000, bottom: 7000 }

fn named(x: Int, y: Int, text: Str = "Togo") -> Name {
  Name { x, y, lift: 0, width: width_of(text) }
}

test "a name that has room stays in its place, with no line" {
  names = [named(1000, 1000), named(1000, 1240), Name { ..named(3000, 1000), lift: 150 }]
  offsets = arrange(names, [Box.around(3000, 1000, 30, 30)], sheet)
  expect offsets.map(offset => (offset.x, offset.y)) == [(0, 0), (0, 0), (0, -150)]
  for index, name in names { expect name.leader(offsets[index]) is none }
}

test "a name makes way for a dot, and the line to it stops at its edge" {
  name = named(1000, 1000)
  offset = arrange([name], [Box.around(1100, 950, 30, 30)], sheet)[0]
  expect offset == Offset { x: -400, y: 0 } and name.leader(offset) == Offset { x: -165, y: 0 }
}

test "a dozen names in a huddle all stay on the sheet and off the dots" (seed: u16) {
  var rng = random.new(seed)
  (x, y) = (rng.between(0, 9700), rng.between(0, 6700))
  names = List.filled_by(12, _ => named(x + rng.below(300), y + rng.below(300), text: "Montenegro"))
  dots = names.map(name => Box.around(name.x, name.y, 30, 30))
  for index, offset in arrange(names, dots, sheet) {
    box = names[index].box(offset)
    expect sheet.covers(box) and not dots.any(dot => dot.overlaps(box))
  }
}

test "a name that's wider than the sheet is still drawn in its place" {
  expect arrange([named(5000, 1000, text: "W".repeat(80))], [], sheet) == [Offset { x: 0, y: 0 }]
}

test "the line to a name doesn't run under the dots that are in a row with its own" {
  names = [
    Name { ..named(5039, 3319), lift: 150 },
    Name { ..named(5077, 3319, text: "Benin"), lift: 150 },
  ]
  dots = [4974, 5039, 5077, 5120].map(x => Box.around(x, 3319, 30, 30))
  expect names[1].leader(arrange(names, dots, sheet)[1]) == Offset { x: 0, y: 270 }
}
