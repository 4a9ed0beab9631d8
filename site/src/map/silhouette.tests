import ./geometry { Bounds, Ring }
import ./samples { box, land, ring }

fn footprint(shore: Ring) -> Footprint { Footprint([Island { shore }]) }

fn likeness(first: Ring, second: Ring) -> Int { footprint(first).likeness(footprint(second)) }

test "neither place, size nor the order of the corners changes a shape" {
  small = ring([(0, 0), (100, 0), (100, 200), (300, 200), (300, 300), (0, 300)])
  large = ring([(5000, 1900), (5900, 1900), (5900, 1600), (5300, 1600), (5300, 1000), (5000, 1000)])
  expect likeness(small, large) == 100
}

test "likeness is the overlap as a share of the whole" {
  // A 2 by 1/2 strip covers half of a unit square, and the two together cover one and a half.
  expect likeness(box(0, 0, 500, 500), box(0, 0, 800, 200)) == 33

  // Two such strips cross in 1/4, and cover 7/4.
  expect likeness(box(0, 0, 200, 800), box(0, 0, 800, 200)) == 14
}

test "thin shapes are lookalikes with less overlap than blobs need" {
  (strip, thinner) = (footprint(box(0, 0, 200, 1000)), footprint(box(0, 0, 200, 1600)))
  (square, oblong) = (footprint(box(0, 0, 500, 500)), footprint(box(0, 0, 750, 500)))
  expect strip.likeness(thinner) <= square.likeness(oblong)
  expect strip.resembles(thinner) and not square.resembles(oblong) and not strip.resembles(square)
}

test "a silhouette keeps a nearby island, and leaves out a distant one" {
  empire = land("Empire", [box(0, 0, 1000, 1000), box(1200, 0, 90, 90), box(8000, 0, 200, 200)])
  expect silhouette_of(empire).bounds() == Bounds { left: 0, top: 0, right: 1290, bottom: 1000 }
}

type Bite = Int where 1 <= it <= 950

test "a shape is the same whether a corner was cut out of it or never drawn" (
  width: Bite,
  height: Bite,
) {
  cut = Island { shore: box(0, 0, 1000, 1000), holes: [box(0, 0, width, height)] }
  drawn = ring([(width, 0), (1000, 0), (1000, 1000), (0, 1000), (0, height), (width, height)])
  expect Footprint([cut]).likeness(footprint(drawn)) == 100
}
