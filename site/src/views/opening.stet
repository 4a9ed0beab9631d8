// The view that each stage of a session opens on.
import extra/zoomable { Zoom }
import ../learn/scope { Scope }
import ../learn/session { Session }
import ../map/atlas { Atlas }
import ../map/geometry { Bounds, Point }
import ./sheet { zoom_around, zoom_on }

// The view closes in on a small region, unless that would answer the question, or hide her mistake.
pub fn opening_zoom(session: Session) -> Zoom {
  (atlas, pick) = (session.atlas, picked_outsider(session))
  if focus(session) is some(region) {
    close = zoom_on(Bounds.around(atlas.shapes[region].bounds.ends() + pick))
    if close != Zoom() { return close }
  }

  overview(atlas, session.scope.including(session.drill?.members else []), pick)
}

// The view never tells her which region she's to find or place, nor by which clue.
pub proof fn view_gives_nothing_away(first: Session, second: Session) {
  require identical(first.atlas, second.atlas), identical(first.scope, second.scope)
  require first.drill?.members == second.drill?.members
  require first.stage is :asking(question) and question.task != :identify
  require second.stage is :asking(question) and question.task != :identify

  claim if opening_zoom(first) returns ours and opening_zoom(second) returns theirs {
    identical(ours, theirs)
  }
}

fn focus(session: Session) -> Int? {
  match session.stage {
    :meeting(met) => met
    :asking(question) if question.task == :identify => question.region
    :answered(outcome) if outcome.picked is none or outcome.verdict is :right | :next_door =>
      outcome.question.region
    else => none
  }
}

// The ends of an outsider that she has just picked by mistake. She may have hit any of its islands.
fn picked_outsider(session: Session) -> List<Point> {
  :answered(outcome) = session.stage else return []
  picked = outcome.picked else return []
  if outcome.verdict == :right or session.scope.has(picked) { return [] }
  session.atlas.lands[picked].bounds().ends()
}

// All of the members' silhouettes, and these points too.
pub fn overview(atlas: Atlas, scope: Scope, points: [Point] = []) -> Zoom {
  if scope is :whole_map { return Zoom() }
  ends = scope.members(atlas).flat_map(member => atlas.shapes[member].bounds.ends())
  zoom_around(Bounds.around(ends + points))
}
