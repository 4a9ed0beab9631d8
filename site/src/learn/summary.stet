// The totals of her progress with a map.
import ./card { Card, name_goal, position_goal }

pub data Summary {
  regions: Int,
  learned: Int,
  names: Int,
  positions: Int,
  by_shape: Int,
  by_neighbors: Int,
}

pub fn Summary.new(cards: [Card]) -> Summary {
  // The count of what's learned never runs ahead of either half of it.
  claim result.learned <= result.names and result.learned <= result.positions

  claim result.regions == cards.size
  claim result.learned == cards.count(card => card.name_score == 2 and card.position_score == 3)
  claim result.names == cards.count(card => card.name_score == 2)
  claim result.positions == cards.count(card => card.position_score == 3)

  Summary {
    regions: cards.size,
    learned: cards.count(card => card.is_learned()),
    names: cards.count(card => card.name_score == name_goal),
    positions: cards.count(card => card.position_score == position_goal),
    by_shape: cards.count(card => card.lean() == :shape),
    by_neighbors: cards.count(card => card.lean() == :neighbors),
  }
}

// This is negative if she leans more on shape, and positive if more on neighbors.
pub fn Summary.tilt(self) -> Int { @by_neighbors - @by_shape }

pub fn Summary.habit(self) -> Str {
  if @tilt() < 0 { return "You lean more on shape." }
  if @tilt() > 0 { return "You lean more on neighbors." }
  if @by_shape == 0 {
    "You aren’t leaning on either clue."
  } else {
    "You lean on each about as much."
  }
}
