// What the page says about a question and its answer.
import ../map/atlas { Atlas }
import ../wording { listed }
import ./card { Clue }
import ./question { Task }
import ./session { Outcome }

pub fn headline(atlas: Atlas, outcome: Outcome) -> Text {
  name = atlas.name(outcome.question.region)
  match outcome.verdict {
    :right => "Yes, {name}"
    :next_door => "Next door"
    :lookalike => "A lookalike"
    :lost => "This is {name}"
  }
}

// It's none if she picked the right region, or none at all.
pub fn diagnosis(atlas: Atlas, outcome: Outcome) -> Text? {
  (region, picked) = (outcome.question.region, try outcome.picked)
  (name, other) = (atlas.name(region), atlas.name(picked))
  match outcome.verdict {
    :right => none
    :next_door => "You chose {other}, which shares a border with {name}."
    :lookalike => {
      percent = atlas.likeness(region, picked)
      "You chose {other}. Its shape matches {name} by {percent}%, but they share no border."
    }
    :lost => "You chose {other}, which neither borders {name} nor closely matches its shape."
  }
}

// What has changed in her standing with the region, if that's worth stopping for.
pub fn news(atlas: Atlas, outcome: Outcome) -> Text? {
  name = atlas.name(outcome.question.region)
  (before, after) = (outcome.before, outcome.after)
  if after.is_learned() and not before.is_learned() {
    return "{name} is learned. You’ve recalled both its name and its position."
  }

  if after.lean() == before.lean() { return none }
  if after.lean() is some(clue) {
    return "You seem to know {name} by its {clue.name}, so that clue goes away for now."
  }

  "You no longer lean on one clue for {name}, so both are back in play."
}

pub table instruction(task: Task, clue: Clue, has_neighbors: Bool) -> Str {
  :find     | :shape     | _     => "Click it on the map."
  :find     | :neighbors | true  => "Its borders are erased. Go by the names, and click where it lies."
  :find     | :neighbors | false => "It borders no other region. Click where it lies."
  :place    | _          | _     => "Drag the shape to where it belongs."
  :identify | :shape     | _     => "Here it is alone, with north at the top."
  :identify | :neighbors | _     => "It’s under the fog."
}

pub fn surroundings(atlas: Atlas, region: Int) -> Text {
  names = atlas.neighbor_names(region)
  if names.is_empty() { "It borders no other region." } else { "It borders {listed(names)}." }
}
