// A question, what it lets her see, and how an answer to it is judged.
import ../map/atlas { Atlas, Border }
import ../map/geometry { Point }
import ../map/region { clicked }
import ./card { Card, Clue, Skill, Verdict, name_goal }

const decoy_count = 2

pub table Task | skill: Skill {
  find         | :locating
  place        | :locating
  identify     | :naming
}

pub type Ink = drawn | faint | erased

pub table ink_after(successes: Int) -> Ink {
  0    => :drawn
  1    => :faint
  else => :erased
}

pub data Question {
  region: Int,
  task: Task,
  clue: Clue,
  ink: Ink,
  // The map treats these like the region itself, or the one blank patch would give it away.
  decoys: List<Int> = [],
  // Practice leaves her card as it was.
  is_practice: Bool = false,
}

// Asks for a position first, then for the name until it's known, and then for the position again
// while the borders fade. Where two tasks would do, the coin decides.
pub fn question_about(atlas: Atlas, region: Int, card: Card, coin: Bool) -> Question {
  claim result.region == region and card.lean() != result.clue

  clue = card.next_clue()
  ink = ink_after(card.position_score)
  needs_name = card.position_score > 0 and card.name_score < name_goal
  if needs_name or (card.is_learned() and coin) {
    return Question { region, task: :identify, clue, ink }
  }

  match clue {
    :shape => Question { region, task: if coin { :find } else { :place }, clue, ink }
    :neighbors => {
      var decoys = atlas.distant(region)
      decoys.truncate(decoy_count)
      Question { region, task: :find, clue, ink, decoys }
    }
  }
}

fn Question.is_about(self, region: Int) -> Bool { region == @region or @decoys.has(region) }

// The regions whose names are on the map while she thinks.
pub fn Question.landmarks(self, atlas: Atlas) -> List<Int> {
  claim not result.has(@region)
  claim if @clue != :neighbors { result.is_empty() }

  if @clue != :neighbors { return [] }
  around = atlas.neighbors(@region) + @decoys.flat_map(decoy => atlas.neighbors(decoy))
  atlas.indexes().filter(region => around.has(region) and not @is_about(region))
}

pub fn Question.ink_of(self, border: Border) -> Ink {
  claim if @clue != :shape and (border.first == @region or border.second == @region) {
    result == :erased
  }

  outlines_it = @is_about(border.first) or @is_about(border.second)
  if @clue == :neighbors and outlines_it { :erased } else { @ink }
}

// The region that a click or a drop picks. It's none in open water.
pub fn Question.picked_at(self, atlas: Atlas, point: Point, reach: F64) -> Int? {
  // A click on any of the right region's islands is never marked wrong.
  claim every island in atlas.regions[@region].islands {
    if island.holds(point) { result == @region }
  }

  // A pick on any island counts for a region that has land there.
  claim if atlas.regions.any(region => region.holds(point)) {
    result is some(picked) and atlas.regions[picked].holds(point)
  }

  if atlas.regions[@region].holds(point) { return @region }
  clicked(atlas.regions, point, reach)
}

// `picked` is none if she gave up.
pub fn Question.judge(self, atlas: Atlas, picked: Int?) -> Verdict {
  claim (result == :right) == (picked == @region)
  claim (result == :next_door) == (picked is some(other) and atlas.neighbors(@region).has(other))

  match atlas.relation(@region, picked else return :lost) {
    :same => :right
    :next_door => :next_door
    :lookalike => :lookalike
    :unrelated => :lost
  }
}
