import json
import ../invent/continent { invent_continent }
import ../map/samples { ash, birch, box, cedar, in_world, outlined, ring, togo, woods, world }
import ./card { Clue }

// Plays until she has finished, or for this many steps, and returns every outcome.
fn play(edit session: Session, steps: Int, student: fn(Question) -> Int?) -> List<Outcome> {
  var outcomes = List<Outcome>()
  for _ in 0..steps {
    match copy session.stage {
      :finished => break
      :asking(question) => session.answer(student(question))
      :meeting(_) => session.proceed()
      :answered(outcome) => {
        outcomes.push(outcome)
        session.proceed()
      }
    }
  }

  outcomes
}

fn in_the_woods(seed: Int) -> Session { Session(Frozen.of(Atlas(woods())), Progress(), seed) }

test "a student who's always right learns a continent in five answers a region, and a few reviews" {
  var session = Session(Frozen.of(Atlas(invent_continent(each(1..4)).regions)), Progress(), 1)
  outcomes = play(edit session, 1000, question => question.region)
  expect session.stage is :finished
  expect outcomes.count(outcome => not outcome.before.is_learned()) == 16 * 5
  expect 1 <= outcomes.count(outcome => outcome.before.is_learned()) <= 12
}

test "a student who only knows one clue is found out, and then never gets it" (
  clue: Clue,
  seed: u8,
) {
  var session = in_the_woods(seed)
  outcomes =
    play(edit session, 200, question => if question.clue == clue { question.region } else { none })
  expect outcomes.last_items(50)
    .all(outcome => outcome.after.lean() == clue and outcome.question.clue != clue)
  expect not outcomes.any(outcome => outcome.after.is_learned())
}

test "a student who can't name anything learns nothing" (seed: u8) {
  var session = in_the_woods(seed)
  outcomes = play(edit session, 200, question => if question.task == :identify {
    none
  } else {
    question.region
  })

  expect outcomes.size > 50 and not outcomes.any(outcome => outcome.after.is_learned())
}

test "whatever she answers, she can finish, and only by recalling both" (
  picks: List<u8>,
  seed: u8,
) {
  var session = in_the_woods(seed), left = picks
  outcomes = play(edit session, 400 + 40 * picks.size, question => {
    pick = Int(left.pop() else return question.region) % 10
    if pick < 6 { pick } else if pick == 6 { none } else { question.region }
  })

  expect session.stage is :finished
  for index, outcome in outcomes {
    if outcome.question.is_practice { expect outcome.after == outcome.before }
    if not outcome.after.is_learned() { continue }
    earned =
      outcomes[..index + 1].filter(it => it.verdict == :right and not it.question.is_practice)
    skills =
      earned.filter(it => it.picked == outcome.question.region).map(it => it.question.task.skill)
    expect skills.count(it => it == :naming) >= 2 and skills.count(it => it == :locating) >= 3
  }
}

test "a student who always picks Benin for Togo never learns where Togo is" (seed: u8) {
  atlas = Frozen.of(Atlas(world()))
  var session = Session(atlas, Progress(), seed)
  outcomes = play(edit session, 400, question => {
    if question.region != togo or question.task == :identify { return question.region }
    question.picked_at(atlas, in_world(183.0, 23.0), 130.0, 50.0)
  })

  expect not session.card(togo).is_learned()
  about_togo = outcomes.filter(outcome => outcome.question.region == togo)
  expect about_togo.size > 10 and about_togo.all(outcome => outcome.after.position_score == 0)
}

test "a student who picks the middle of each region learns them all, however small" (seed: u8) {
  atlas = Frozen.of(Atlas([
    outlined("Plain", [box(0, 0, 900, 900)]),
    outlined("Duchy", [box(400, 400, 100, 100)]),
    outlined("Keep", [box(450, 450, 1, 1)]),
    outlined("Mote", [ring([(101, 100), (101, 101), (100, 101)])]),
    outlined("Thread", [ring([(700, 200), (700, 201), (300, 201)])]),
  ]))
  var session = Session(atlas, Progress(), seed)
  outcomes = play(edit session, 400, question => {
    if question.task == :identify { return question.region }
    question.picked_at(atlas, atlas.shapes[question.region].heart, 130.0 / 24.0, 50.0 / 24.0)
  })

  expect session.stage is :finished and outcomes.all(outcome => outcome.verdict == :right)
}

test "a neighborhood's drill names every neighbor of a region whose shape has been taken away" {
  var progress = Progress()
  progress.record("Ash", Attempt { skill: :locating, clue: :shape, verdict: :lookalike })
  progress.see("Birch")
  var session = Session(Frozen.of(Atlas(woods())), progress, 1)
  session.answer(birch)
  session.proceed()
  outcomes = play(edit session, 18, question => question.region)
  counted = outcomes.map(it => it.question).filter(it => it.region == ash and not it.is_practice)
  expect counted.size == 1 and counted[0].clue == :neighbors
  expect [birch, cedar].all(neighbor => counted[0].landmarks(session.atlas).has(neighbor))
}

type Step = recall | pick(u8) | give_up | peek | leave_drill | reload

test "her scores match a plain tally, through looks at Study, abandoned drills and reloads" (
  steps: List<Step>,
  seed: u8,
) {
  var session = in_the_woods(seed), has_peeked = false
  var names = [0; 6], positions = [0; 6]
  for step in steps {
    session.proceed()
    match step {
      :peek => {
        has_peeked = session.question() is not none
        session.peek()
      }
      :leave_drill => {
        if session.drill is not none { has_peeked = false }
        session.leave_drill()
      }
      :reload => {
        has_peeked = false
        session = Session(session.atlas, json.decode<Progress>(json.encode(session.progress)), seed)
      }
      :recall | :pick(_) | :give_up => {
        question = session.question() else continue
        region = question.region
        picked: Int? = match step {
          :recall => region
          :pick(number) => Int(number) % 6
          else => none
        }

        is_warm_up = session.drill is not none and question.is_practice
        change = if has_peeked or is_warm_up { 0 } else if picked == region { 1 } else { -1 }
        if question.task == :identify {
          names[region] = (names[region] + change).clamp(0, 2)
        } else {
          positions[region] = (positions[region] + change).clamp(0, 3)
        }

        session.answer(picked)
        has_peeked = false
      }
    }

    cards = session.progress.cards(session.atlas)
    expect cards.map(card => card.name_score) == names
    expect cards.map(card => card.position_score) == positions
  }
}
