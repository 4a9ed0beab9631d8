import ./samples { alone, box, outlined, ring }

test "a lake isn't land, but an island in the lake is" {
  lakeland = alone(outlined("Lakeland", [
    box(400, 400, 100, 100), box(0, 0, 900, 900), box(300, 300, 300, 300),
  ]))
  expect lakeland.islands.map(island => island.area()) == [720_000.0, 10_000.0]
  expect lakeland.holds(Point(100, 100)) and lakeland.holds(Point(450, 450))
  expect not lakeland.holds(Point(350, 350))
}

test "a point on a slanting border belongs to exactly one side" {
  step = each(1..10) * 10
  sides = [ring([(0, 0), (100, 0), (100, 100)]), ring([(0, 0), (100, 100), (0, 100)])]
  expect sides.count(side => side.encloses(Point(step, step))) == 1
}

test "the heart of a horseshoe is on its land" {
  shore = ring([(0, 0), (100, 0), (100, 800), (800, 800), (800, 0), (900, 0), (900, 900), (0, 900)])
  expect shore.encloses(Island { shore }.heart())
}

test "corners that enclose nothing aren't a ring" {
  expect Ring.through([Point(0, 0), Point(5, 5), Point(9, 9)]) is none
  expect Ring.through([Point(0, 0), Point(0, 0), Point(9, 0), Point(0, 0)]) is none
  closed = Ring.through([Point(0, 0), Point(9, 0), Point(9, 0), Point(0, 9), Point(0, 0)])
  expect closed == ring([(0, 0), (9, 0), (0, 9)])
}
