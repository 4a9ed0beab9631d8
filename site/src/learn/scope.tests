// Sessions with a unit.
import ../map/samples { gulf_members, school }
import ./card { Attempt, Card }
import ./drill { Drill }
import ./progress { Progress }
import ./question { Question, question_about }
import ./session { Outcome, Session }

fn index_of(name: Str) -> Int {
  school().find_where(region => region.name == name) else panic("it's on the map")
}

fn unit_of(names: [Text]) -> Scope { :unit(Set.of(names.map(name => index_of(name)))) }

fn names_of(atlas: Atlas, regions: [Int]) -> Text {
  regions.map(it => atlas.name(it)).sorted().join(" ")
}

fn drilling(names: [Text], progress: Progress = Progress()) -> Session {
  Session(Frozen.of(Atlas(school())), progress, 1, scope: unit_of(names))
}

// Takes the next step of a student who's always right.
fn step(edit session: Session) {
  if session.question() is some(question) {
    session.answer(question.region)
  } else {
    session.proceed()
  }
}

fn finish(edit session: Session, steps: Int = 1000) {
  for _ in 0..steps {
    if session.stage is not :finished { step(edit session) }
  }

  expect session.stage is :finished
}

test "decoys are members, and there's none if every other member is next door" {
  pair: List<Text> = ["Ghana", "Togo"]
  (members, asked, decoys, named) =
    each((gulf_members, "Ghana", "Benin Nigeria", "Mali Togo"), (pair, "Togo", "", "Benin Ghana"))
  atlas = Atlas(school())
  var card = Card()
  card.record(Attempt { skill: :naming, clue: :shape, verdict: :right })
  question = question_about(atlas, unit_of(members), index_of(asked), card, true)
  expect question.task == :find and question.clue == :neighbors
  expect names_of(atlas, question.decoys) == decoys
  expect names_of(atlas, question.landmarks(atlas)) == named
}

test "a neighborhood's third region is a member, or there's none" {
  ends: List<Text> = ["Ghana", "Nigeria"]
  (members, drilled) = each((gulf_members, "Ghana Mali Togo"), (ends, "Ghana Mali"))
  atlas = Atlas(school())
  drill = Drill.after(atlas, unit_of(members), :next_door, index_of("Ghana"), index_of("Mali"))
  expect names_of(atlas, drill?.members else []) == drilled
}

test "four half-learned outsiders don't hold up a unit" {
  var session = drilling(["West", "East", "Mali", "Laos"])
  while not ["West", "East", "Mali", "Laos"].all(name => session.progress.has_met(name)) {
    step(edit session)
  }

  expect not session.member_cards().any(card => card.is_learned())
  session = drilling(gulf_members, progress: session.progress)
  expect session.stage is :meeting(region) and unit_of(gulf_members).has(region)
}

test "while she reviews a finished unit, an outsider's answer doesn't finish it again" {
  var session = drilling(["Ghana", "Nigeria"])
  finish(edit session)
  while session.question()?.region != index_of("Ghana") { step(edit session) }
  session.peek()
  session.answer(index_of("Mali"))
  session.proceed()
  for _ in 0..12 {
    expect session.drill is not none and session.stage is not :finished
    step(edit session)
  }

  expect session.drill is none
}

// Picks any region, gives up, peeks or leaves a drill, by the number.
fn act(edit session: Session, number: u8) {
  match Int(number) % 16 {
    0..=7 => session.answer(Int(number) % 8)
    8 => session.answer(none)
    9 => session.peek()
    10 => session.leave_drill()
    else => return step(edit session)
  }

  session.proceed()
}

test "whatever she has done, any unit can be finished, and its outsiders stay as they were" (
  first: u8,
  second: u8,
  others: u8,
  earlier: List<u8>,
  later: List<u8>,
) {
  atlas = Frozen.of(Atlas(school()))
  var session = Session(atlas, Progress(), first)
  for number in earlier { act(edit session, number) }
  before = copy session.progress

  pair = [Int(first) % 8, (Int(first) + 1 + Int(second) % 7) % 8]
  members = atlas.indexes().filter(region => pair.has(region) or (Int(others) >> region) & 1 == 1)
  outsiders =
    atlas.indexes().filter(region => not members.has(region)).map(region => "{atlas.name(region)}")
  session = Session(atlas, before, second, scope: :unit(Set.of(members)))
  for turn in 0..later.size + 1000 {
    is_learned = members.all(member => session.card(member).is_learned())
    if session.stage is :finished { expect is_learned }
    if session.stage is :meeting(region) { expect members.has(region) }
    if session.question() is some(question) {
      in_play = members + (session.drill?.members else [])
      expect ([question.region] + question.decoys).all(region => in_play.has(region))
      expect members.has(question.region) or question.is_practice
    }

    for name in outsiders {
      expect session.progress.card(name) == before.card(name)
      expect session.progress.has_met(name) == before.has_met(name)
    }

    if turn < later.size {
      act(edit session, later[turn])
    } else if is_learned {
      break
    } else {
      step(edit session)
    }
  }

  expect members.all(member => session.card(member).is_learned())
}
