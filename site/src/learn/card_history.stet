// What a run of answers about one region should add up to. A card keeps no such history, so this
// is only for proofs.
part of card

spec fn recalls(attempts: [Attempt], skill: Skill) -> Int {
  attempts.count(attempt => attempt.skill == skill and attempt.verdict == :right)
}

// A right answer adds one, up to the goal, and a miss takes one away. Other skills don't count.
spec fn score(attempts: [Attempt], skill: Skill, goal: Size) -> Int {
  claim 0 <= result <= min(goal, recalls(attempts, skill))

  last = attempts.last() else return 0
  earlier = score(attempts[..attempts.size - 1], skill, goal)
  if last.skill != skill { return earlier }
  if last.verdict == :right { min(earlier + 1, goal) } else { max(earlier - 1, 0) }
}

// What one answer shows of her grip on a clue. A telling mistake shows that she went by it alone.
type Sign = success | failure | reliance | nothing

table sign(clue: Clue, given: Clue, verdict: Verdict) -> Sign {
  :shape     | _          | :lookalike          => :reliance
  :shape     | :shape     | :right              => :success
  :shape     | :shape     | :lost or :next_door => :failure
  :neighbors | _          | :lookalike          => :failure
  :neighbors | :shape     | :next_door          => :reliance
  :neighbors | :neighbors | :right              => :success
  :neighbors | :neighbors | :lost               => :failure
  _          | _          | _                   => :nothing
}

spec fn signs(attempts: [Attempt], clue: Clue) -> [Sign] {
  attempts.map(attempt => sign(clue, attempt.clue, attempt.verdict)).filter(it => it != :nothing)
}

// Only the last two signs matter.
spec fn grip(seen: [Sign]) -> Grip {
  last = seen.last() else return :untried
  if last == :failure { return :slipped }
  follows_failure = seen.size > 1 and seen[seen.size - 2] == :failure
  if last == :success and follows_failure { :recovering } else { :firm }
}

// She succeeds with this clue, and has failed with the other without two successes since.
pub spec fn leans_on(attempts: [Attempt], clue: Clue) -> Bool {
  grip(signs(attempts, clue)) == :firm
    and grip(signs(attempts, clue.other())) is :slipped | :recovering
}

// Whether this is the card that these answers should have earned.
pub spec fn Card.reflects(self, attempts: [Attempt]) -> Bool {
  @name_score == score(attempts, :naming, 2)
    and @position_score == score(attempts, :locating, 3)
    and @by_shape == grip(signs(attempts, :shape))
    and @by_neighbors == grip(signs(attempts, :neighbors))
    and @last_clue == (attempts.last()?.clue else :neighbors)
}

// Whether this card reflects all the answers that `before` did, and then this one.
pub spec fn Card.adds(self, attempt: Attempt, before: Card) -> Bool {
  every earlier: List<Attempt> {
    if before.reflects(earlier) { @reflects(earlier + [attempt]) }
  }
}

spec fn card_earned_by(attempts: [Attempt]) -> Card {
  last = attempts.last() else return Card()
  var card = card_earned_by(attempts[..attempts.size - 1])
  card.record(last)
  card
}

// Only `record` changes a card, so the proofs below cover every card that answers can lead to.
pub proof fn every_card_reflects_its_answers(attempts: [Attempt]) {
  claim card_earned_by(attempts).reflects(attempts)

  if attempts.size > 0 {
    every_card_reflects_its_answers(attempts[..attempts.size - 1])
  }
}

pub proof fn lean_follows_from_answers(card: Card, attempts: [Attempt], clue: Clue) {
  require card.reflects(attempts)

  claim (card.lean() == clue) == leans_on(attempts, clue)
  claim if leans_on(attempts, clue) { card.next_clue() != clue }
  claim if card.lean() is none and attempts.last() is some(last) { card.next_clue() != last.clue }
}

pub proof fn no_clue_is_taken_without_a_miss(card: Card, attempts: [Attempt]) {
  require card.reflects(attempts)
  require every attempt in attempts { attempt.verdict == :right }

  claim card.lean() is none
}

// One right answer without a clue isn't enough to bring it back, and two always are.
pub proof fn clue_comes_back(attempts: [Attempt], clue: Clue, first: Attempt, second: Attempt) {
  require leans_on(attempts, clue)
  require every attempt in [first, second] { attempt.verdict == :right and attempt.clue != clue }

  claim if signs(attempts, clue.other()).last() == :failure { leans_on(attempts + [first], clue) }
  claim every either: Clue { not leans_on(attempts + [first] + [second], either) }

  prove signs(attempts + [first] + [second], clue) == signs(attempts, clue)
  prove signs(attempts + [first] + [second], clue.other())
    == signs(attempts, clue.other()) + [:success, :success]
}

pub proof fn learned_only_after_both(card: Card, attempts: [Attempt]) {
  require card.reflects(attempts), card.is_learned()

  claim recalls(attempts, :naming) >= 2 and recalls(attempts, :locating) >= 3
}

// However badly she began, two names and three positions with no miss among them are enough.
pub proof fn learned_after_both(card: Card, earlier: [Attempt], streak: [Attempt]) {
  require card.reflects(earlier + streak)
  require every attempt in streak { attempt.verdict == :right }
  require recalls(streak, :naming) >= 2, recalls(streak, :locating) >= 3

  claim card.is_learned()

  streak_adds_up(earlier, streak, :naming, 2)
  streak_adds_up(earlier, streak, :locating, 3)
}

proof fn streak_adds_up(earlier: [Attempt], streak: [Attempt], skill: Skill, goal: Size) {
  require every attempt in streak { attempt.verdict == :right }

  claim score(earlier + streak, skill, goal) >= min(goal, recalls(streak, skill))

  if streak.size > 0 {
    streak_adds_up(earlier, streak[..streak.size - 1], skill, goal)
  }
}
