// After a telling mistake, she goes over a neighborhood or a pair three times, with less of the
// borders each time.
import random { Rng }
import ../map/atlas { Atlas }
import ./card { Card, Clue, Verdict }
import ./question { Question, Task, decoys_for, ink_after }
import ./scope { Scope }

pub const round_count = 3

// Each kind gives her the clue that would have prevented the mistake.
pub table Kind | clue: Clue {
  neighborhood | :shape
  pair         | :neighbors
}

pub type Drill {
  pub readonly kind: Kind,
  pub readonly members: List<Int>,
  pub readonly round: Int = 0,
  waiting: List<Int>,
  missed: List<Int> = [],
}
  claim not @waiting.is_empty()
  claim every region in @waiting { @members.has(region) }

spec fn Drill.is_at_start_of_round(self) -> Bool {
  @missed.is_empty() and every region in @members { @waiting.has(region) }
}

// Returns none if the verdict calls for no drill.
pub fn Drill.after(
  atlas: Atlas,
  scope: Scope,
  verdict: Verdict,
  asked: Int,
  picked: Int,
) -> Drill? {
  claim (result is not none) == (verdict is :next_door | :lookalike)
  claim if result is some(drill) { drill.members.has(asked) and drill.members.has(picked) }
  claim if result is some(drill) {
    every region in drill.members { region == asked or region == picked or scope.has(region) }
  }

  claim if result is some(drill) {
    (drill.kind == :pair) == (verdict == :lookalike)
      and drill.round == 0
      and drill.is_at_start_of_round()
  }

  var members: List<Int> = [asked, picked]
  kind = match verdict {
    :next_door => Kind.neighborhood
    :lookalike => Kind.pair
    :right | :lost => return none
  }

  if kind == :neighborhood and third_neighbor(atlas, scope, asked, picked) is some(third) {
    members.push(third)
  }

  Drill { kind, waiting: members.reversed(), members }
}

// It's a member, and one that borders both if there is one.
fn third_neighbor(atlas: Atlas, scope: Scope, asked: Int, picked: Int) -> Int? {
  (ours, theirs) = (atlas.neighbors(asked), atlas.neighbors(picked))
  others =
    (ours + theirs).filter(region => region != asked and region != picked and scope.has(region))
  others.max_by(region => (ours.has(region), theirs.has(region)))
}

pub fn Drill.is_over(self) -> Bool { @round == round_count }

pub fn Drill.region(self) -> Int {
  // The region that's asked about is the one that `advance` then crosses off.
  claim @waiting.first() == result

  @waiting[0]
}

table task_for(clue: Clue, round: Int) -> Task {
  :shape     | 1 => :place
  :neighbors | 1 => :identify
  _          | _ => :find
}

// Only a first try in the last round counts. Otherwise a mistake would be a shortcut to mastery.
// An outsider's question never counts, but the outsider may be a decoy.
pub fn Drill.question(self, atlas: Atlas, scope: Scope, card: Card) -> Question {
  claim result.region == @region() and card.lean() != result.clue
  claim if result.task == :place { result.clue == :shape }
  claim result.ink == if @round == 0 { :drawn } else if @round == 1 { :faint } else { :erased }
  claim result.is_practice
    == (@round < 2 or @missed.has(result.region) or not scope.has(result.region))
  claim every decoy in result.decoys { scope.has(decoy) or @members.has(decoy) }
  claim result.has_decoys_if_needed(atlas, scope.including(@members))

  region = @region()
  clue = if card.lean() == @kind.clue { @kind.clue.other() } else { @kind.clue }
  Question {
    region,
    task: task_for(clue, @round),
    clue,
    ink: ink_after(@round),
    decoys: if task_for(clue, @round) == :find and clue == :neighbors {
      decoys_for(atlas, scope.including(@members), region, @members)
    } else {
      []
    },
    is_practice: @round < round_count - 1 or @missed.has(region) or not scope.has(region),
  }
}

pub spec fn Drill.ends_round(self, was_right: Bool) -> Bool { was_right and @waiting.size == 1 }

// Whether this is how `before` should stand after one more answer.
pub spec fn Drill.follows(self, before: Drill, was_right: Bool) -> Bool {
  if @kind != before.kind or @members != before.members { return false }
  if before.ends_round(was_right) {
    return @round == before.round + 1 and @is_at_start_of_round()
  }

  again = before.waiting[..if was_right { 0 } else { 1 }]
  @round == before.round and @waiting == before.waiting[1..] + again and every region: Int {
    @missed.has(region) == (before.missed.has(region) or again.has(region))
  }
}

// A region that she misses goes to the back, so no more is erased until the round is all right.
pub fn Drill.advance(edit self, was_right: Bool, edit rng: Rng) {
  claim @follows(old self, was_right)

  region = @waiting.remove(0)
  if not was_right {
    @waiting.push(region)
    @missed.push_unique(region)
  }

  if not @waiting.is_empty() { return }
  @round += 1
  @missed.clear()
  @waiting = @members
  rng.shuffle(edit @waiting)
  if @waiting[0] == region { @waiting.reverse() }
}
