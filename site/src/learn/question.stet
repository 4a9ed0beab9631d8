// A question, what it lets her see, and how an answer to it is judged.
import ../map/atlas { Atlas, Border }
import ../map/geometry { Point }
import ../map/land { clicked }
import ./card { Card, Clue, Skill, Verdict, name_goal }
import ./scope { Scope }

const decoy_count = 2

pub table Task | skill: Skill {
  find         | :locating
  place        | :locating
  identify     | :naming
}

pub type Ink = drawn | faint | erased

pub table ink_after(successes: Int) -> Ink {
  0    => :drawn
  1    => :faint
  else => :erased
}

pub data Question {
  region: Int,
  task: Task,
  clue: Clue,
  ink: Ink,
  // The map treats these like the region itself, or the one blank patch would give it away.
  decoys: List<Int> = [],
  // Practice leaves her card as it was.
  is_practice: Bool = false,
}

// If she's to find a region by its neighbors, the one blank patch mustn't be the answer. So there's
// a decoy, unless every other member is next door.
pub spec fn Question.has_decoys_if_needed(self, atlas: Atlas, scope: Scope) -> Bool {
  if @task != :find or @clue != :neighbors or not @decoys.is_empty() { return true }
  every other in 0..atlas.size() {
    other == @region or not scope.has(other) or atlas.neighbors(@region).has(other)
  }
}

// Asks for a position first, then for the name until it's known, and then for the position again
// while the borders fade. Where two tasks would do, the coin decides.
pub fn question_about(atlas: Atlas, scope: Scope, region: Int, card: Card, coin: Bool) -> Question {
  claim result.region == region and card.lean() != result.clue
  claim result.clue == card.next_clue() and result.ink == ink_after(card.position_score)

  // A right answer always brings her closer: it counts, and toward a score that still has room.
  claim not result.is_practice
  claim card.is_learned()
    or if result.task == :identify { card.name_score < 2 } else { card.position_score < 3 }

  // A loose piece is a shape, so it mustn't come with the other clue.
  claim if result.task == :place { result.clue == :shape }

  // A decoy's name is hidden, so a neighbor that was one would go missing from the clue.
  claim every decoy in result.decoys { decoy != region and not atlas.neighbors(region).has(decoy) }
  claim every decoy in result.decoys { scope.has(decoy) }
  claim result.has_decoys_if_needed(atlas, scope)

  clue = card.next_clue()
  ink = ink_after(card.position_score)
  needs_name = card.position_score > 0 and card.name_score < name_goal
  if needs_name or (card.is_learned() and coin) {
    return Question { region, task: :identify, clue, ink }
  }

  match clue {
    :shape => Question { region, task: if coin { :find } else { :place }, clue, ink }
    :neighbors => Question {
      region,
      task: :find,
      clue,
      ink,
      decoys: decoys_for(atlas, scope, region, []),
    }
  }
}

// They're those of `rivals` that aren't next door, or else the distant members most like this one.
pub fn decoys_for(atlas: Atlas, scope: Scope, region: Int, rivals: [Int]) -> List<Int> {
  claim every decoy in result { scope.has(decoy) }
  claim every decoy in result { decoy != region and not atlas.neighbors(region).has(decoy) }

  // With none, the one blank patch would be the answer.
  claim if result.is_empty() {
    every other in 0..atlas.size() {
      other == region or not scope.has(other) or atlas.neighbors(region).has(other)
    }
  }

  var decoys = atlas.distant(region).filter(other => scope.has(other))
  if decoys.any(decoy => rivals.has(decoy)) { decoys.retain(decoy => rivals.has(decoy)) }
  decoys.truncate(decoy_count)
  decoys
}

fn Question.is_about(self, region: Int) -> Bool {
  claim result == ([@region] + @decoys).has(region)

  region == @region or @decoys.has(region)
}

spec fn Question.is_beside(self, atlas: Atlas, other: Int) -> Bool {
  atlas.neighbors(@region).has(other) or any decoy in @decoys { atlas.neighbors(decoy).has(other) }
}

// The regions whose names are on the map while she thinks.
pub fn Question.landmarks(self, atlas: Atlas) -> List<Int> {
  claim not result.has(@region)
  claim if @clue != :neighbors { result.is_empty() }
  claim if @clue == :neighbors {
    every other: Int {
      result.has(other) == (not @is_about(other) and @is_beside(atlas, other))
    }
  }

  if @clue != :neighbors { return [] }
  around = atlas.neighbors(@region) + @decoys.flat_map(decoy => atlas.neighbors(decoy))
  prove every other: Int { around.has(other) == @is_beside(atlas, other) }
  atlas.indexes().filter(region => around.has(region) and not @is_about(region))
}

// Whether all of a region's borders are erased.
pub fn Question.erases(self, region: Int) -> Bool {
  @ink == :erased or (@clue == :neighbors and @is_about(region))
}

pub fn Question.ink_of(self, border: Border) -> Ink {
  // A question by neighbors erases the borders of its region and of each decoy. Every other border
  // has the question's own ink.
  claim result
    == if @clue == :neighbors
        and any side in [border.first, border.second] { side == @region or @decoys.has(side) } {
          :erased
        } else {
          @ink
        }

  claim (result == :erased) == (@erases(border.first) or @erases(border.second))

  outlines_it = @is_about(border.first) or @is_about(border.second)
  if @clue == :neighbors and outlines_it { :erased } else { @ink }
}

// The regions that show a dot at their heart, since they may be too small to see or to hit.
pub fn Question.dotted(self, atlas: Atlas) -> List<Int> {
  // Every small region has one just when she has to locate a region, whatever the borders' ink. So
  // a dot never gives the answer away.
  spec has_dots = @task.skill == :locating
  claim every region: Int {
    result.has(region) == (has_dots and 0 <= region < atlas.size() and atlas.is_small(region))
  }

  if @task == :identify { return [] }
  atlas.indexes().filter(region => atlas.is_small(region))
}

spec fn Question.is_on_dot(self, atlas: Atlas, point: Point, dot_radius: F64) -> Bool {
  any region in @dotted(atlas) { point.distance(atlas.shapes[region].heart) <= dot_radius }
}

spec fn Question.has_nearest_dot(self, atlas: Atlas, region: Int, point: Point) -> Bool {
  @dotted(atlas).has(region) and every other in @dotted(atlas) {
    point.distance(atlas.shapes[region].heart) <= point.distance(atlas.shapes[other].heart)
  }
}

// The region whose dot the point is on. Of several, it's the one whose dot is nearest.
fn Question.dot_at(self, atlas: Atlas, point: Point, dot_radius: F64) -> Int? {
  claim (result is not none) == @is_on_dot(atlas, point, dot_radius)
  claim if result is some(region) { @has_nearest_dot(atlas, region, point) }

  nearest = try @dotted(atlas).min_by(region => point.distance(atlas.shapes[region].heart))
  if point.distance(atlas.shapes[nearest].heart) <= dot_radius { nearest } else { none }
}

// The region that a click or a drop picks. It's none in open water.
pub fn Question.picked_at(self, atlas: Atlas, point: Point, reach: F64, dot_radius: F64) -> Int? {
  spec is_on_dot = @is_on_dot(atlas, point, dot_radius)

  // A pick on any of a region's islands counts for a region that has land there, unless it's a
  // large region's land under a dot.
  claim every region in 0..atlas.size() {
    if atlas.lands[region].holds(point) and (atlas.is_small(region) or not is_on_dot) {
      result is some(picked) and atlas.has_land_at(picked, point)
    }
  }

  // With that same exception, a pick on any of the right region's islands is never marked wrong.
  claim every island in atlas.lands[@region].islands {
    if island.holds(point) and (atlas.is_small(@region) or not is_on_dot) { result == @region }
  }

  // A piece that's dropped on its own land, or exactly in place, is right even under a dot.
  claim if @task == :place
      and (atlas.lands[@region].holds(point) or point == atlas.shapes[@region].heart) {
    result == @region
  }

  // However small a region is, every question about it has a point that's right.
  claim if atlas.is_small(@region) and point == atlas.shapes[@region].heart { result == @region }

  // Any other pick on a dot counts for the nearest dot, unless it's on a small region's own land.
  claim if is_on_dot
      and not (@task == :place and atlas.has_land_at(@region, point))
      and every region in @dotted(atlas) { not atlas.has_land_at(region, point) } {
    result is some(picked) and @has_nearest_dot(atlas, picked, point)
  }

  // Away from land and dots, it goes to the nearest shore, whichever region was asked for.
  claim if not is_on_dot
      and every region in 0..atlas.size() { not atlas.has_land_at(region, point) } {
    result == clicked(atlas.lands, point, reach)
  }

  dot = @dot_at(atlas, point, dot_radius)
  beats_dot = @task == :place or atlas.is_small(@region)
  if atlas.has_land_at(@region, point) and (beats_dot or dot is none) { return @region }

  small_owner = @dotted(atlas).last_where(region => atlas.has_land_at(region, point))
  small_owner else dot else clicked(atlas.lands, point, reach)
}

// `picked` is none if she gave up.
pub fn Question.judge(self, atlas: Atlas, picked: Int?) -> Verdict {
  claim (result == :right) == (picked == @region)
  claim (result == :next_door) == (picked is some(other) and atlas.neighbors(@region).has(other))
  claim (result == :lookalike)
    == (picked is some(other) and atlas.relation(@region, other) == :lookalike)

  match atlas.relation(@region, picked else return :lost) {
    :same => :right
    :next_door => :next_door
    :lookalike => :lookalike
    :unrelated => :lost
  }
}
