import random

const sheet = Box { left: 0, top: 0, right: 10_000, bottom: 7000 }

fn named(x: Int, y: Int, text: Str = "Togo") -> Name {
  Name { x, y, lift: 0, width: width_of(text) }
}

test "a name that has room stays in its place, with no line" {
  names = [named(1000, 1000), named(1000, 1240), Name { ..named(3000, 1000), lift: 150 }]
  offsets = arrange(names, [Box.around(3000, 1000, 30, 30)], sheet)
  expect offsets.map(offset => (offset.x, offset.y)) == [(0, 0), (0, 0), (0, -150)]
  for index, name in names { expect name.leader(offsets[index]) is none }
}

test "a name makes way for a dot, and the line to it stops at its edge" {
  name = named(1000, 1000)
  offset = arrange([name], [Box.around(1100, 950, 30, 30)], sheet)[0]
  expect offset == Offset { x: -400, y: 0 } and name.leader(offset) == Offset { x: -165, y: 0 }
}

test "a dozen names in a huddle all stay on the sheet and off the dots" (seed: u16) {
  var rng = random.new(seed)
  (x, y) = (rng.between(0, 9700), rng.between(0, 6700))
  names = List.filled_by(12, _ => named(x + rng.below(300), y + rng.below(300), text: "Montenegro"))
  dots = names.map(name => Box.around(name.x, name.y, 30, 30))
  for index, offset in arrange(names, dots, sheet) {
    box = names[index].box(offset)
    expect sheet.covers(box) and not dots.any(dot => dot.overlaps(box))
  }
}

test "a name that's wider than the sheet is still drawn in its place" {
  expect arrange([named(5000, 1000, text: "W".repeat(80))], [], sheet) == [Offset { x: 0, y: 0 }]
}

test "the line to a name doesn't run under the dots that are in a row with its own" {
  names = [
    Name { ..named(5039, 3319), lift: 150 },
    Name { ..named(5077, 3319, text: "Benin"), lift: 150 },
  ]
  dots = [4974, 5039, 5077, 5120].map(x => Box.around(x, 3319, 30, 30))
  expect names[1].leader(arrange(names, dots, sheet)[1]) == Offset { x: 0, y: 270 }
}

const close_up = View {
  box: Box { left: 50_000, top: 30_000, right: 60_000, bottom: 37_000 },
  buttons: Box { left: 57_600, top: 36_100, right: 60_000, bottom: 37_000 },
}

const zoomed_sheet = Box { left: 0, top: 0, right: 120_000, bottom: 84_000 }

test "a name whose region is out of view comes just inside, and one that's in view stays" {
  names = [
    named(40_000, 33_000),
    named(55_000, 33_000),
    Name { ..named(55_000, 37_020), lift: 150 },
  ]
  offsets = arrange(names, [], zoomed_sheet, view: close_up)
  expect offsets.map(offset => (offset.x, offset.y)) == [(10_375, 0), (0, 0), (0, -280)]
  expect names[0].leader(offsets[0]) == Offset { x: 10_140, y: 0 }
}

test "however their regions lie, forty names all come into view, and clear of the buttons" (
  seed: u16,
  is_full_of_dots: Bool,
) {
  var rng = random.new(seed)
  (x, y) = (rng.between(40_000, 70_000), rng.between(20_000, 47_000))
  spread = [100, 4000, 20_000][rng.below(3)]
  names = List.filled_by(40, index => {
    text = if index == 7 { "W".repeat(60) } else { "Montenegro" }
    named(x + rng.between(-spread, spread), y + rng.between(-spread, spread), text: text)
  })

  dots = List.filled_by(if is_full_of_dots { 20 * 35 } else { 0 }, index => {
    Box.around(50_000 + index % 20 * 500, 30_000 + index / 20 * 200, 30, 30)
  })

  for index, offset in arrange(names, dots, zoomed_sheet, view: close_up) {
    (name, box) = (names[index], names[index].box(offset))
    expect close_up.box.covers(box) and not close_up.buttons.overlaps(box)
    if close_up.box.covers(Box.around(name.x, name.y, 0, 0)) { continue }
    expect name.leader(offset) is not none and close_up.box.shrunk(140).covers(box)
  }
}
