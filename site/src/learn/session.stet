// One sitting with a map: what's in front of her now, and what her answer leads to.
import random { Rng }
import ../map/atlas { Atlas }
import ./card { Attempt, Card, Verdict }
import ./drill { Drill }
import ./progress { Progress }
import ./question { Question, question_about }
import ./scope { Scope }

pub data Outcome {
  question: Question,
  picked: Int?,
  verdict: Verdict,
  before: Card,
  after: Card,
  // The drill that this answer sets off.
  new_drill: Drill?,
}

pub type Stage = meeting(Int) | asking(Question) | answered(Outcome) | finished

pub type Session {
  pub readonly atlas: Frozen<Atlas>,
  pub readonly scope: Scope,
  pub readonly progress: Progress,
  pub readonly stage: Stage = :finished,
  pub readonly drill: Drill? = none,
  rng: Rng,
}
  // No question ever offers the clue that she leans on for its region.
  claim if @stage is :asking(question) {
    @progress.card(@atlas.name(question.region)).lean() != question.clue
  }
  // A loose piece would show the shape, so it never comes with the other clue.
  claim if @stage is :asking(question) and question.task == :place { question.clue == :shape }
  // If the neighbors are all that she has to go by, she's given every one of them.
  claim if @stage is :asking(question) and question.clue == :neighbors {
    if question.landmarks(@atlas) returns named {
      every other in @atlas.neighbors(question.region) { named.has(other) }
    }
  }
  claim if @drill is some(drill) { 0 <= drill.round < 3 }
  claim if @stage is :answered(outcome) and outcome.new_drill is some(drill) { drill.round == 0 }
  // Only an answer changes a card. Meeting a region, moving on or leaving a drill doesn't.
  claim every method except [answer] { @progress.has_cards_of(old @progress) }
  claim every method {
    identical(@atlas, old @atlas) and identical(@scope, old @scope)
  }
  // Only members are met, and only their questions count.
  claim if @stage is :meeting(region) { @scope.has(region) }
  claim if @stage is :asking(question) and not @scope.has(question.region) { question.is_practice }
  // Nothing that she does changes an outsider's scores, its lean, or whether she has met it.
  claim every method { @leaves_outsiders_as_in(old @progress) }

spec fn Session.leaves_outsiders_as_in(self, before: Progress) -> Bool {
  every name: Text {
    (@progress.card(name) == before.card(name) and @progress.has_met(name) == before.has_met(name))
      or any member in 0..@atlas.size() { @scope.has(member) and @atlas.name(member) == name }
  }
}

pub fn Session.new(
  atlas: Frozen<Atlas>,
  progress: Progress,
  seed: Int,
  scope: Scope = :whole_map,
) -> Session {
  claim identical(result.progress, progress) and identical(result.scope, scope)
  claim result.progress.has_cards_of(progress) and result.drill is none
  claim (result.stage is :finished) == result.is_all_learned()
  claim if result.stage is :asking(question) { not question.is_practice }
  claim result.stage is :finished or result.is_freshly_posed()

  var session = Session { atlas, scope, progress, rng: random.new(seed) }
  if not session.is_all_learned() { session.pose() }
  session
}

pub fn Session.card(self, region: Int) -> Card { @progress.card(@atlas.name(region)) }

pub fn Session.question(self) -> Question? {
  if @stage is :asking(question) { question } else { none }
}

// The regions that are under fog, since erasing their borders would still leave their coasts.
pub fn Session.fogged(self) -> List<Int> {
  claim if @stage is not :asking(_) { result.is_empty() }

  // While a shape is taken away, it's hidden, and so is each decoy's.
  claim if @stage is :asking(asked) and @card(asked.region).lean() == :shape {
    every region: Int {
      result.has(region) == (region == asked.region or asked.decoys.has(region))
    }
  }

  // Otherwise there's fog only on a region that she's to name by its neighbors.
  claim if @stage is :asking(asked) and @card(asked.region).lean() != :shape {
    every region: Int {
      result.has(region)
        == (region == asked.region and asked.task == :identify and asked.clue == :neighbors)
    }
  }

  :asking(question) = @stage else return []
  if @card(question.region).lean() == :shape { return question.decoys + [question.region] }
  if question.task == :identify and question.clue == :neighbors { [question.region] } else { [] }
}

// The regions whose land isn't grey.
pub fn Session.colored(self) -> Scope {
  // A member is never grey, and nor is the region that she's asked about in a drill.
  claim every region: Int {
    if @scope.has(region) { result.has(region) }
  }

  claim if @stage is :asking(_) and @drill is some(drill) { result.has(drill.region()) }

  // An outsider is grey, unless it's in the drill and a question is open.
  claim every region: Int {
    @scope.has(region)
      or result.has(region)
        == (@stage is :asking(_) and @drill is some(drill) and drill.members.has(region))
  }

  if @stage is :asking(_) and @drill is some(drill) {
    @scope.including(drill.members)
  } else {
    @scope
  }
}

pub fn Session.member_cards(self) -> List<Card> {
  // The totals count each member once, and no outsider.
  claim result.size == @atlas.indexes().count(region => @scope.has(region))
  claim every card: Card {
    result.count(it => it == card)
      == @atlas.indexes().count(region => @scope.has(region) and @card(region) == card)
  }

  @scope.members(@atlas).map(region => @card(region))
}

fn Session.is_all_learned(self) -> Bool {
  claim result
    == every region in 0..@atlas.size() { not @scope.has(region) or @card(region).is_learned() }

  @scope.members(@atlas).all(region => @card(region).is_learned())
}

spec fn attempt_at(question: Question, atlas: Atlas, picked: Int?) -> Attempt {
  Attempt {
    skill: if question.task == :identify { :naming } else { :locating },
    clue: question.clue,
    verdict: question.judge(atlas, picked),
  }
}

// `picked` is none if she gives up.
pub fn Session.answer(edit self, picked: Int?) {
  // A question can't be answered twice.
  claim @stage is not :asking(_)
  claim if old @stage is not :asking(_) { identical(self, old self) }

  // Her answer goes on the card of the region that was asked for, and practice goes on none.
  claim if old @stage is :asking(asked) {
    if asked.is_practice {
      @progress.has_cards_of(old @progress)
    } else {
      @card(asked.region).adds(attempt_at(asked, @atlas, picked), (old self).card(asked.region))
    }
  }

  // No other card changes, not even that of a region that she picked by mistake.
  claim if old @stage is :asking(asked) {
    every other: Text {
      other == @atlas.name(asked.region) or @progress.card(other) == old @progress.card(other)
    }
  }

  // A name is earned only by naming that very region, and a position only by finding or placing it.
  claim if old @stage is :asking(asked) {
    (was, now) = ((old self).card(asked.region), @card(asked.region))
    is_recalled = picked == asked.region and not asked.is_practice
    (now.name_score <= was.name_score or (is_recalled and asked.task == :identify))
      and (now.position_score <= was.position_score or (is_recalled and asked.task != :identify))
  }

  // She's told what was recorded.
  claim if old @stage is :asking(asked) {
    @stage is :answered(outcome)
      and (outcome.question, outcome.picked) == (asked, picked)
      and outcome.verdict == asked.judge(@atlas, picked)
      and (outcome.before, outcome.after) == ((old self).card(asked.region), @card(asked.region))
  }

  // A telling mistake calls for a drill of both regions, unless she's in one already.
  claim if old @stage is :asking(asked) and @stage is :answered(outcome) {
    if @drill is none and outcome.verdict is :next_door | :lookalike {
      picked is some(other)
        and outcome.new_drill == Drill.after(@atlas, @scope, outcome.verdict, asked.region, other)
    } else {
      outcome.new_drill is none
    }
  }

  claim @drill == old @drill

  :asking(question) = copy @stage else return
  name = @atlas.name(question.region)
  verdict = question.judge(@atlas, picked)
  before = @progress.card(name)
  if not question.is_practice {
    @progress.record(name, Attempt { skill: question.task.skill, clue: question.clue, verdict })
  } else if @scope.has(question.region) {
    @progress.see(name)
  }

  new_drill = if @drill is none and picked is some(other) {
    Drill.after(@atlas, @scope, verdict, question.region, other)
  } else {
    none
  }

  @stage =
    :answered(Outcome { question, picked, verdict, before, after: @progress.card(name), new_drill })
}

// Moves on from anything but an open question.
pub fn Session.proceed(edit self) {
  claim if old @stage is :asking(_) {
    identical(self, old self)
  } else {
    @stage is not :answered(_)
  }

  // She's told that she has finished only if every member is learned, and as soon as the last is.
  claim if @stage is :finished { @is_all_learned() }
  claim if old @stage is :answered(outcome) {
    has_learned_one = outcome.after.is_learned() and not outcome.before.is_learned()
    (@stage is :finished) == (has_learned_one and @is_all_learned())
  }

  // The drill that an answer called for begins. A new question is the drill's, or else it counts.
  claim if old @stage is :answered(outcome) and old @drill is none { @drill == outcome.new_drill }
  claim if old @stage is not :asking(_) and @stage is not :finished { @is_freshly_posed() }

  // A drill takes her answer as it was judged, and ends just when its third round is all right.
  claim if old @stage is :answered(outcome) and old @drill is some(before) {
    was_right = outcome.verdict == :right
    if before.round == 2 and before.ends_round(was_right) {
      @drill is none
    } else {
      @drill is some(drill) and drill.follows(before, was_right)
    }
  }

  match copy @stage {
    :asking(_) => return
    :finished => {}
    :meeting(region) => @progress.see(@atlas.name(region))
    :answered(outcome) => {
      @follow_up(outcome)
      if outcome.after.is_learned() and not outcome.before.is_learned() and @is_all_learned() {
        @stage = :finished
        return
      }
    }
  }

  @pose()
}

// An answer that she has looked up isn't recalled, so the open question becomes practice.
pub fn Session.peek(edit self) {
  claim if old @stage is :asking(asked) {
    @stage == :asking(Question { ..asked, is_practice: true })
  } else {
    identical(self, old self)
  }

  claim @drill == old @drill

  if edit @stage is :asking(question) { question.is_practice = true }
}

pub fn Session.leave_drill(edit self) {
  claim @drill is none
  claim if old @drill is none { identical(self, old self) } else { @is_freshly_posed() }

  if @drill is none { return }
  @drill = none
  @pose()
}

fn Session.follow_up(edit self, outcome: Outcome) {
  proved require @stage == :answered(outcome)

  if edit @drill is some(drill) {
    drill.advance(outcome.verdict == :right, edit @rng)
    if drill.is_over() { @drill = none }
  } else {
    @drill = outcome.new_drill
  }
}

spec fn Session.is_freshly_posed(self) -> Bool {
  if @drill is some(drill) {
    return @stage == :asking(drill.question(@atlas, @scope, @card(drill.region())))
  }

  if @stage is :meeting(region) { return not @progress.has_met(@atlas.name(region)) }
  @stage is :asking(question) and @scope.has(question.region) and any coin: Bool {
    question == question_about(@atlas, @scope, question.region, @card(question.region), coin)
  }
}

fn Session.pose(edit self) {
  claim @is_freshly_posed()

  if @drill is some(drill) {
    @stage = :asking(drill.question(@atlas, @scope, @card(drill.region())))
    return
  }

  region = @progress.next_region(@atlas, @scope)
  @stage = if @progress.has_met(@atlas.name(region)) {
    :asking(question_about(@atlas, @scope, region, @card(region), @rng.chance(0.5)))
  } else {
    :meeting(region)
  }
}
