// What the student knows of one region, and which clue she knows it by.
import json { Json }

part card_history

pub const name_goal = 2
pub const position_goal = 3
pub const full_mastery = name_goal + position_goal

pub type Clue = shape | neighbors
pub Clue is Json

pub fn Clue.other(self) -> Clue {
  claim result != self

  if self == :shape { :neighbors } else { :shape }
}

pub type Skill = naming | locating
pub type Verdict = right | next_door | lookalike | lost

// Each question shows just one clue, so its answer says something about that clue.
pub data Attempt { skill: Skill, clue: Clue, verdict: Verdict }

// How she does when a clue is all that she has. After a miss, it takes two right answers to be
// firm.
type Grip = untried | slipped | recovering | firm
Grip is Json

type NameScore = Int where 0 <= it <= name_goal
type PositionScore = Int where 0 <= it <= position_goal

pub type Card {
  pub readonly name_score: NameScore = 0,
  pub readonly position_score: PositionScore = 0,
  by_shape: Grip = :untried,
  by_neighbors: Grip = :untried,
  last_clue: Clue = :neighbors,
}

pub Card is Json

pub fn Card.new() -> Card {
  claim result.reflects([])

  Card {}
}

pub fn Card.mastery(self) -> Int { @name_score + @position_score }

pub fn Card.is_learned(self) -> Bool {
  claim result == (@name_score == 2 and @position_score == 3)

  @mastery() == full_mastery
}

// She leans on a clue if it's enough for her, and the other one isn't.
pub fn Card.lean(self) -> Clue? {
  match (@by_shape, @by_neighbors) {
    (:firm, :slipped | :recovering) => :shape
    (:slipped | :recovering, :firm) => :neighbors
    else => none
  }
}

// The clues take turns until she leans on one.
pub fn Card.next_clue(self) -> Clue { (@lean() else @last_clue).other() }

pub fn Card.record(edit self, attempt: Attempt) {
  claim @adds(attempt, old self)

  // A wrong answer never raises mastery, and a right one never lowers it.
  claim if attempt.verdict != :right { @mastery() <= old @mastery() and not @is_learned() }
  claim if attempt.verdict == :right { @mastery() >= old @mastery() }
  claim if attempt.verdict == :lookalike { @lean() == :shape }
  claim if attempt.verdict == :next_door and attempt.clue == :shape { @lean() == :neighbors }

  step = if attempt.verdict == :right { 1 } else { -1 }
  match attempt.skill {
    :naming => @name_score = (@name_score + step).clamp(0, name_goal)
    :locating => @position_score = (@position_score + step).clamp(0, position_goal)
  }

  @last_clue = attempt.clue
  match (attempt.verdict, attempt.clue) {
    (:right, :shape) => @by_shape = tightened(@by_shape)
    (:right, :neighbors) => @by_neighbors = tightened(@by_neighbors)
    (:lost, :shape) => @by_shape = :slipped
    (:lost, :neighbors) => @by_neighbors = :slipped
    (:lookalike, _) => (@by_shape, @by_neighbors) = (Grip.firm, Grip.slipped)
    (:next_door, :shape) => (@by_shape, @by_neighbors) = (Grip.slipped, Grip.firm)
    // She can't have overlooked a shape that wasn't shown, so this says nothing of either clue.
    (:next_door, :neighbors) => {}
  }
}

fn tightened(grip: Grip) -> Grip {
  if grip == :slipped { :recovering } else { :firm }
}
