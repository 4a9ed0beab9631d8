// All that she knows of one map, and which region to turn to next.
import json { Json }
import ../map/atlas { Atlas }
import ./card { Attempt, Card }
import ./scope { Scope }

// New regions wait while she has this many in hand.
const most_in_hand = 4

// While there's anything left to learn, one turn in this many may go to a review.
const review_interval = 8

data Entry is Json { card: Card, seen_at: Size }

// The entries are kept by their regions' names.
pub type Progress { entries: Map<Text, Entry> = Map(), turn: Size = 0 }
  // Nothing but a recorded answer changes a card.
  claim every pub method except [record] { @has_cards_of(old self) }

pub Progress is Json

pub spec fn Progress.has_cards_of(self, other: Progress) -> Bool {
  every name: Text { @card(name) == other.card(name) }
}

pub fn Progress.new() -> Progress {
  claim every name: Text { result.card(name).reflects([]) and not result.has_met(name) }

  Progress {}
}

pub fn Progress.has_met(self, name: Str) -> Bool { @entries.has(name) }
pub fn Progress.card(self, name: Str) -> Card { @entries.get(name)?.card else Card() }

// Notes that a region was shown to her, which earns nothing.
pub fn Progress.see(edit self, name: Str) {
  claim every other: Text { @card(other) == old @card(other) }
  claim every other: Text { @has_met(other) == (other == name or old @has_met(other)) }

  @put(name, @card(name))
}

pub fn Progress.record(edit self, name: Str, attempt: Attempt) {
  claim @card(name).adds(attempt, old @card(name))
  claim every other: Text { other == name or @card(other) == old @card(other) }
  claim every other: Text { @has_met(other) == (other == name or old @has_met(other)) }

  var card = @card(name)
  card.record(attempt)
  @put(name, card)
}

fn Progress.put(edit self, name: Str, card: Card) {
  @turn += 1
  @entries[name] = Entry { card, seen_at: @turn }
}

pub fn Progress.cards(self, atlas: Atlas) -> List<Card> {
  claim result.size == atlas.size()
  claim every region, card in result { card == @card(atlas.name(region)) }

  atlas.lands.map(land => @card(land.name))
}

pub fn Progress.was_just_seen(self, name: Str) -> Bool { @entries.get(name)?.seen_at == @turn }

// The better she knows a region, the longer it rests. This is negative once it's overdue.
fn Progress.turns_until_due(self, name: Str) -> Int {
  entry = @entries.get(name) else return 0
  rest = if entry.card.is_learned() { 30 } else { 1 + entry.card.mastery() }
  entry.seen_at + rest - @turn
}

pub fn Progress.next_region(self, atlas: Atlas, scope: Scope) -> Int {
  claim scope.has(result)

  members = scope.members(atlas)
  var rested = copy members
  rested.retain(region => @has_met(atlas.name(region)) and not @was_just_seen(atlas.name(region)))
  rested.sort_by(region => @turns_until_due(atlas.name(region)))
  review = rested.first_where(region => @card(atlas.name(region)).is_learned())
  lesson = rested.first_where(region => not @card(atlas.name(region)).is_learned())

  if review is some(region) and @turn % review_interval == 0 {
    if @turns_until_due(atlas.name(region)) <= 0 { return region }
  }

  if lesson is some(region) {
    if @turns_until_due(atlas.name(region)) <= 0 or @is_hand_full(atlas, members) { return region }
  }

  @next_stranger(atlas, members) else lesson else review else members[0]
}

fn Progress.is_hand_full(self, atlas: Atlas, members: [Int]) -> Bool {
  in_hand = members.count(
    region => @has_met(atlas.name(region)) and not @card(atlas.name(region)).is_learned()
  )
  in_hand >= most_in_hand
}

// What she knows grows outward, from the region that has the most neighbors.
fn Progress.next_stranger(self, atlas: Atlas, members: [Int]) -> Int? {
  strangers = members.filter(region => not @has_met(atlas.name(region)))
  strangers.max_by(region => {
    neighbors = atlas.neighbors(region)
    (neighbors.count(neighbor => @has_met(atlas.name(neighbor))), neighbors.size)
  })
}
