fn named(clue: Clue, verdict: Verdict) -> Attempt { Attempt { skill: :naming, clue, verdict } }
fn located(clue: Clue, verdict: Verdict) -> Attempt { Attempt { skill: :locating, clue, verdict } }

fn card_after(attempts: [Attempt]) -> Card {
  var card = Card()
  for attempt in attempts { card.record(attempt) }
  card
}

test "neither skill is enough alone, however often it's shown" {
  expect card_after([named(:shape, :right)].repeat(20)).mastery() == 2
  expect card_after([located(:shape, :right)].repeat(20)).mastery() == 3
}

test "two names and three positions are learned, until one is missed" {
  var card = card_after([named(:shape, :right)].repeat(2) + [located(:shape, :right)].repeat(3))
  expect card.is_learned()
  card.record(named(:neighbors, :lost))
  expect (card.name_score, card.position_score) == (1, 3)
}

test "succeeding with one clue and failing with the other is a lean, in either order" {
  clue = each(Clue.shape, Clue.neighbors)
  (hit, miss) = (located(clue, :right), named(clue.other(), :lost))
  expect card_after([hit, miss]).lean() == clue and card_after([miss, hit]).lean() == clue
}

test "knowing nothing isn't a lean, and nor is knowing everything" (clues: List<Clue>) {
  expect card_after(clues.map(clue => named(clue, :lost))).lean() is none
  expect card_after(clues.map(clue => named(clue, :right))).lean() is none
}

test "a near miss is a lean on neighbors only if the shape was there to be seen" {
  expect card_after([located(:shape, :next_door)]).lean() == :neighbors
  expect card_after([located(:shape, :right), located(:neighbors, :next_door)]).lean() is none
}

test "a clue comes back after two right answers without it" {
  var card = card_after([located(:shape, :lookalike)])
  for _ in 0..2 {
    expect card.next_clue() == :neighbors
    card.record(located(:neighbors, :right))
  }

  expect card.lean() is none and card.next_clue() == :shape
}
