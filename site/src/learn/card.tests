fn named(clue: Clue, verdict: Verdict) -> Attempt { Attempt { skill: :naming, clue, verdict } }
fn located(clue: Clue, verdict: Verdict) -> Attempt { Attempt { skill: :locating, clue, verdict } }

test "neither skill is enough alone, however often it's shown" {
  expect Card.after([named(:shape, :right)].repeat(20)).mastery() == 2
  expect Card.after([located(:shape, :right)].repeat(20)).mastery() == 3
}

test "two names and three positions are learned, until one is missed" {
  var card = Card.after([named(:shape, :right)].repeat(2) + [located(:shape, :right)].repeat(3))
  expect card.is_learned()
  card.record(named(:neighbors, :lost))
  expect (card.name_score, card.position_score) == (1, 3)
}

test "succeeding with one clue and failing with the other is a lean, in either order" {
  clue = each(Clue.shape, Clue.neighbors)
  (hit, miss) = (located(clue, :right), named(clue.other(), :lost))
  expect Card.after([hit, miss]).lean() == clue and Card.after([miss, hit]).lean() == clue
}

test "knowing nothing isn't a lean, and nor is knowing everything" (clues: List<Clue>) {
  expect Card.after(clues.map(clue => named(clue, :lost))).lean() is none
  expect Card.after(clues.map(clue => named(clue, :right))).lean() is none
}

test "a near miss is a lean on neighbors only if the shape was there to be seen" {
  expect Card.after([located(:shape, :next_door)]).lean() == :neighbors
  expect Card.after([located(:shape, :right), located(:neighbors, :next_door)]).lean() is none
}

test "a clue comes back after two right answers without it" {
  var card = Card.after([located(:shape, :lookalike)])
  for _ in 0..2 {
    expect card.next_clue() == :neighbors
    card.record(located(:neighbors, :right))
  }

  expect card.lean() is none and card.next_clue() == :shape
}
