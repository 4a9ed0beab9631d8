import random
import ./atlas { Atlas }
import ./geometry { Bounds, Ring }
import ./region { bounds_of }
import ./samples { box, outlined, ring }

fn footprint(shore: Ring) -> Footprint { Footprint([Island { shore }]) }

fn likeness(first: Ring, second: Ring) -> Int { footprint(first).likeness(footprint(second)) }

test "neither place, size nor the order of the corners changes a shape" {
  small = ring([(0, 0), (100, 0), (100, 200), (300, 200), (300, 300), (0, 300)])
  large = ring([(5000, 1900), (5900, 1900), (5900, 1600), (5300, 1600), (5300, 1000), (5000, 1000)])
  expect likeness(small, large) == 100
}

test "likeness is the overlap as a share of the whole" {
  // A 2 by 1/2 strip covers half of a unit square, and the two together cover one and a half.
  expect likeness(box(0, 0, 500, 500), box(0, 0, 800, 200)) == 33

  // Two such strips cross in 1/4, and cover 7/4.
  expect likeness(box(0, 0, 200, 800), box(0, 0, 800, 200)) == 14
}

test "thin shapes are lookalikes with less overlap than blobs need" {
  (strip, thinner) = (footprint(box(0, 0, 200, 1000)), footprint(box(0, 0, 200, 1600)))
  (square, oblong) = (footprint(box(0, 0, 500, 500)), footprint(box(0, 0, 750, 500)))
  expect strip.likeness(thinner) <= square.likeness(oblong)
  expect strip.resembles(thinner) and not square.resembles(oblong) and not strip.resembles(square)
}

test "a silhouette keeps a nearby island, and leaves out a distant one" {
  empire = outlined("Empire", [box(0, 0, 1000, 1000), box(1200, 0, 90, 90), box(8000, 0, 200, 200)])
  expect bounds_of(silhouette_of(empire.islands))
    == Bounds { left: 0, top: 0, right: 1290, bottom: 1000 }
}

// Rectangles that don't overlap, on so coarse a grid that many have a side or a corner in common.
fn scattered(seed: u16) -> List<Bounds> {
  var rng = random.new(seed), pieces = List<Bounds>()
  camps = List.filled_by(3, _ => (rng.below(80), rng.below(50)))
  for _ in 0..rng.between(2, 14) {
    camp = camps[rng.below(3)]
    (x, y) = (camp.0 + rng.below(9), camp.1 + rng.below(9))
    piece = box(100 * x, 100 * y, 100 * rng.between(1, 5), 100 * rng.between(1, 5)).bounds()
    if not pieces.any(other => other.is_near(piece, -1)) { pieces.push(piece) }
  }

  pieces
}

fn size(piece: Bounds) -> Int { piece.width() * piece.height() }

// README.md's rule, done slowly.
fn belonging(pieces: [Bounds]) -> List<Bounds> {
  var near = List<Bounds>()
  for piece in pieces.sorted_by(piece => -size(piece)) {
    around = Bounds.around(near.flat_map(it => it.ends()))
    if near.is_empty() or piece.is_near(around, around.span() / 2) { near.push(piece) }
  }

  pieces.filter(piece => {
    var joined = [piece].list()
    for _ in pieces {
      joined = pieces.filter(it => joined.any(other => other.is_near(it, 0)))
    }

    joined.any(it => near.has(it)) or 3 * joined.sum(size) >= pieces.sum(size)
  })
}

test "a silhouette has the near pieces, the large ones and all that touch them, and no others" (
  seed: u16,
) {
  pieces = scattered(seed)
  region = outlined("Realm", pieces.map(it => box(it.left, it.top, it.width(), it.height())))
  kept = silhouette_of(region.islands).map(island => island.shore.bounds())
  expect Set.of(kept) == Set.of(belonging(pieces))
}

test "a far piece needs a third of the land, and no more" {
  (width, count) = each((499, 1), (500, 2))
  realm = outlined("Realm", [box(0, 0, 1000, 1000), box(9000, 0, width, 1000)])
  expect silhouette_of(realm.islands).size == count
}

test "a small far piece is kept if it meets, crosses or all but touches one that's kept" {
  (last, count) = each(
    (box(5300, 0, 50, 50), 3),
    (ring([(5152, 152), (5400, 200), (5400, 250)]), 3),
    (box(4900, 100, 500, 20), 3),
    (ring([(5170, 170), (5300, 200), (5200, 300)]), 2),
  )
  far = ring([(5000, 0), (5300, 0), (5000, 300)])
  expect silhouette_of(outlined("Realm", [box(0, 0, 240, 240), far, last]).islands).size == count
}

test "a line that's pasted twice changes no silhouette" (seed: u16, repeated: u8) {
  shores = scattered(seed).map(it => box(it.left, it.top, it.width(), it.height()))
  twice = shores + shores.first_items(repeated)
  expect silhouette_of(outlined("Realm", twice).islands)
    == silhouette_of(outlined("Realm", shores).islands)
}

type Strait = Int where 200 <= it <= 4500

test "however far apart two halves are, both count toward a likeness" (strait: Strait) {
  atlas = Atlas([
    outlined("Pair", [box(0, 0, 100, 100), box(strait, 0, 100, 60)]),
    outlined("Twin", [box(0, 1000, 200, 200), box(2 * strait, 1000, 200, 120)]),
    outlined("Upright", [box(9500, 0, 100, 100), box(9500, strait, 100, 60)]),
    outlined("Half", [box(0, 3000, 100, 100)]),
  ])
  expect atlas.lookalikes(0) == [1] and atlas.likeness(0, 1) >= 95
}

type Bite = Int where 1 <= it <= 950

test "a shape is the same whether a corner was cut out of it or never drawn" (
  width: Bite,
  height: Bite,
) {
  cut = Island { shore: box(0, 0, 1000, 1000), holes: [box(0, 0, width, height)] }
  drawn = ring([(width, 0), (1000, 0), (1000, 1000), (0, 1000), (0, height), (width, height)])
  expect Footprint([cut]).likeness(footprint(drawn)) == 100
}
