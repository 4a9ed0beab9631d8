import random
import ../map/samples { ash, birch, cedar, elm, woods }
import ./question { Ink }

fn play(take drill: Drill, answers: [Bool]) -> List<Question> {
  var rng = random.new(1), asked = List<Question>()
  for was_right in answers {
    expect not drill.is_over()
    asked.push(drill.question(Atlas(woods()), :whole_map, Card()))
    drill.advance(was_right, edit rng)
  }

  expect drill.is_over()
  asked
}

test "a neighborhood is drilled by shape, with less ink in each round" {
  drill = Drill.after(Atlas(woods()), :whole_map, :next_door, ash, birch) else panic("no drill")
  asked = play(drill, [true; 9])
  expect asked.all(question => question.clue == :shape)
  for round, ink in Ink.all {
    questions = asked[3 * round..3 * round + 3]
    expect questions.map(question => question.region).sorted() == [ash, birch, cedar]
    expect questions.all(question => question.ink == ink and question.is_practice == (round < 2))
  }
}

test "a pair is drilled by neighbors, and a miss comes round again as practice" {
  drill = Drill.after(Atlas(woods()), :whole_map, :lookalike, ash, elm) else panic("no drill")
  asked = play(drill, [true, true, true, true, false, true, true])
  expect asked.all(question => question.clue == :neighbors)
  last_round = asked[4..].map(question => (question.region, question.ink, question.is_practice))
  expect last_round == [(elm, :erased, false), (ash, :erased, false), (elm, :erased, true)]
}
