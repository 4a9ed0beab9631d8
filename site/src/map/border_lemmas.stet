// The geometry that the proofs about borders need.
part of borders

proof fn more_stretches_spread_further(few: [Edge], more: [Edge]) {
  require every stretch in few { more.has(stretch) }

  claim if is_more_than_corners(few) { is_more_than_corners(more) }
}

proof fn is_near_its_edge(point: Point, edge: Edge) {
  require edge.from != edge.to, lies_on(point, edge)

  claim edge.bounds().is_near(Edge { from: point, to: point }.bounds(), slack)

  (across, down) = (edge.across(), edge.down())
  (x, y) = (point.x - edge.from.x, point.y - edge.from.y)
  stays_within(across, down, x, y)
  stays_within(-across, down, -x, y)
  stays_within(down, across, y, x)
  stays_within(-down, across, -y, x)
}

// This bounds the point on the east. Mirroring the edge gives the other three sides.
proof fn stays_within(across: Int, down: Int, x: Int, y: Int) {
  require across != 0 or down != 0
  require 0 <= across * x + down * y <= across * across + down * down
  require (across * y - down * x).abs() <= slack * max(across.abs(), down.abs())

  claim x <= max(across, 0) + slack

  (advance, offset) = (across * x + down * y, across * y - down * x)
  square = across * across + down * down
  prove square > 0
  prove x * square == across * advance - down * offset
  prove across * advance <= max(across, 0) * square
  prove -down * offset <= down.abs() * offset.abs()

  // So going along the edge can't pass its end, and going aside adds no more than the slack.
  prove -down * offset <= slack * square
}

proof fn long_stretch_spreads_far(stretch: Edge) {
  claim if stretch.length() >= 12.0 { F64(spread_of(stretch)) >= 12.0 }
  claim if stretch.length() >= 40.0 { F64(spread_of(stretch)) >= 40.0 }

  square = squared_distance(stretch.from, stretch.to)
  prove square <= spread_of(stretch) * spread_of(stretch)

  // A spread is a whole number, so one that falls short leaves room for the length's rounding.
  prove if square <= 11 * 11 { stretch.length() < 12.0 }
  prove if square <= 39 * 39 { stretch.length() < 40.0 }
}
