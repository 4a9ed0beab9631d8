import random
import ../map/geometry { Bounds }
import ../map/samples { ash, birch, box, cedar, dogwood, elm, fir, outlined, ring, woods }
import ./card { Attempt }

fn find(region: Int, clue: Clue = :shape, ink: Ink = :drawn) -> Question {
  Question { region, task: :find, clue, ink }
}

test "five right answers try both clues and all three tasks, while the borders fade" {
  atlas = Atlas(woods())
  var card = Card(), asked = List<(Task, Clue, Ink)>()
  while not card.is_learned() {
    question = question_about(atlas, :whole_map, ash, card, asked.is_empty())
    asked.push((question.task, question.clue, question.ink))
    card.record(Attempt { skill: question.task.skill, clue: question.clue, verdict: :right })
  }

  expect asked == [
    (:find, :shape, :drawn),
    (:identify, :neighbors, :faint),
    (:identify, :shape, :faint),
    (:find, :neighbors, :faint),
    (:place, :shape, :erased),
  ]
}

test "a decoy gets landmarks and loses its borders, just as the answer does" {
  atlas = Atlas(woods())
  question = Question { ..find(cedar, clue: :neighbors), decoys: [elm] }
  expect question.landmarks(atlas) == [ash, birch, dogwood]
  drawn = atlas.borders.filter(border => question.ink_of(border) == :drawn)
  expect drawn.map(border => (border.first, border.second)) == [(ash, birch), (birch, dogwood)]
}

test "each kind of answer gets its own verdict" {
  atlas = Atlas(woods())
  verdicts = [ash, birch, elm, dogwood, fir].map(picked => find(ash).judge(atlas, picked))
  expect verdicts == [:right, :next_door, :lookalike, :lost, :lost]
  expect find(ash).judge(atlas, none) == :lost
}

test "being near the middle of the region that's asked for isn't enough" {
  atlas =
    Atlas([outlined("Sliver", [box(0, 0, 40, 40)]), outlined("Plain", [box(40, 0, 900, 900)])])
  expect find(0).picked_at(atlas, Point(120, 20), 0.0, 50.0) == 1
  expect find(0, ink: :erased).picked_at(atlas, Point(120, 20), 0.0, 50.0) == 1
  expect find(0, ink: :erased).picked_at(atlas, Point(180, 20), 0.0, 50.0) == 1
}

test "a region that's too thin to hold a point is picked on its outline, and no further out" {
  thread = outlined("Thread", [ring([(700, 200), (700, 201), (300, 201)])])
  atlas = Atlas([thread, outlined("Plain", [box(0, 0, 900, 900)])])
  expect [200, 201, 202].map(y => find(0).picked_at(atlas, Point(350, y), 130.0, 50.0)) == [1, 0, 1]
}

test "a region is small by the area of its largest island" {
  atlas = Atlas([
    outlined("Square", [box(0, 0, 150, 150)]),
    outlined("Nearly", [box(150, 0, 149, 151)]),
    outlined("Isles", [box(1000, 0, 140, 140), box(2000, 0, 145, 145)]),
    outlined("Strip", [box(0, 1000, 2000, 10)]),
    outlined("Empire", [box(0, 2000, 900, 900), box(2000, 2000, 10, 10)]),
  ])
  expect find(0, ink: :erased).dotted(atlas) == [1, 2, 3]
  expect find(0, ink: :erased).dot_at(atlas, Point(2072, 72), 50.0) == 2
}

test "there are dots just while she locates a region" (clue: Clue, ink: Ink) {
  speck = 6
  atlas = Atlas(woods() + [outlined("Speck", [box(9000, 100, 20, 20)])])
  question = find(each(ash, fir), clue: clue, ink: ink)
  expect Task.all.map(task => Question { ..question, task }.dotted(atlas)) == [[speck], [speck], []]
}

fn gap(bounds: Bounds, point: Point) -> F64 {
  (x, y) = (point.x.clamp(bounds.left, bounds.right), point.y.clamp(bounds.top, bounds.bottom))
  point.distance(Point(x, y))
}

test "on a crowded map, a pick counts for what's there, whatever was asked" (
  seed: u16,
  is_drop: Bool,
  clue: Clue,
  ink: Ink,
) {
  // On so coarse a grid, boxes often touch, overlap and nest.
  var rng = random.new(seed)
  boxes = List.filled_by(6, _ => {
    box(30 * rng.below(12), 30 * rng.below(12), 30 + 30 * rng.below(8), 30 + 30 * rng.below(8))
  })

  atlas = Atlas(boxes.map(shore => outlined("Box", [shore])))
  question = Question {
    region: rng.below(6),
    task: if is_drop { :place } else { :find },
    clue,
    ink,
  }

  dotted = atlas.indexes().filter(region => {
    atlas.lands[region].islands.all(island => island.area() < 22_500.0)
  })

  for _ in 0..100 {
    point = Point(rng.below(700), rng.below(700))
    picked = question.picked_at(atlas, point, 130.0, 50.0)
    dots = dotted.filter(region => point.distance(atlas.shapes[region].heart) <= 50.0)
    var owners = atlas.indexes().filter(region => atlas.lands[region].holds(point))
    is_in_place = is_drop and owners.has(question.region)
    if not dots.is_empty() and not is_in_place { owners.retain(region => dotted.has(region)) }
    if owners.has(question.region) {
      expect picked == question.region
    } else if not owners.is_empty() {
      expect picked is some(region) and owners.has(region)
    } else if not dots.is_empty() {
      expect picked == dots.min_by(region => point.distance(atlas.shapes[region].heart))
    } else {
      near = atlas.indexes().filter(region => gap(boxes[region].bounds(), point) <= 130.0)
      expect picked == near.min_by(region => gap(boxes[region].bounds(), point))
    }
  }
}
