// The map as it's shown in a drill. Its members are blank during a question, and shaded otherwise.
import extra/zoomable { Zoom }
import ../learn/question { Ink }
import ../learn/session { Outcome, Session }
import ../map/atlas { Atlas }
import ../map/geometry { Point }
import ./clearings { clearings }
import ./layers { Borders, Ground, Highlight, Look, all_drawn }
import ./names { Names, pin_radius, roomy_regions }
import ./opening { opening_zoom }
import ./sheet { dot_radius, pen_unit }

// The shallows echo a coast this far out to sea, in the pen's units.
const shallows_reach = 190.0

// Fog is thick for this share of its radius, and only then begins to thin.
const thick_share = 0.86

pub view QuizMap(session: Session, zoom: Zoom) {
  live atlas = session.atlas
  live look = look_of(session)
  live inks = inks_of(session)
  live named = named_in(session)
  live dotted = session.question()?.dotted(@atlas) else []
  live pinned = pinned_in(session)

  // A unit's view is close, so a neighbor's name would often be outside it. A finished unit names
  // only members, and leaves them where they are.
  live stay_in_view = session.scope is :unit(_) and session.stage is not :finished

  <Ground atlas={@atlas} look={@look} colored={session.colored()}/>
  <Borders atlas={@atlas} inks={@inks}/>
  match session.stage {
    :meeting(region) => <Highlight atlas={@atlas} region={region} tint={:chosen}/>
    :asking(_) => <Fog
      atlas={@atlas}
      regions={session.fogged()}
      has_pin={@pinned is not none}
      zoom={zoom}
    />
    :answered(outcome) => <Answer atlas={@atlas} outcome={outcome}/>
    :finished => {}
  }
  <Names
    atlas={@atlas}
    regions={@named}
    zoom={zoom}
    dotted={@dotted}
    pinned={@pinned}
    stay_in_view={@stay_in_view}
  />
  for region in @dotted {
    heart = @atlas.shapes[region].heart
    <circle class="dot" cx={heart.x} cy={heart.y} r={dot_radius(zoom)}/>
  }
}

fn look_of(session: Session) -> Look {
  if session.question() is not none { return :blank(clearings(session)) }
  :shaded(session.progress.cards(session.atlas).map(card => card.mastery()))
}

fn inks_of(session: Session) -> List<Ink> {
  question = session.question() else return all_drawn(session.atlas)
  session.atlas.borders.map(border => question.ink_of(border))
}

fn pinned_in(session: Session) -> Int? {
  question = try session.question()
  if question.task == :identify { question.region } else { none }
}

// The regions whose names are on the map.
fn named_in(session: Session) -> List<Int> {
  atlas = session.atlas
  match session.stage {
    :meeting(region) => [region].list() + atlas.neighbors(region)
    :asking(question) => question.landmarks(atlas)
    :answered(outcome) =>
      [some(outcome.question.region), mistaken(outcome)].filter_map(it => it) + bystanders(outcome)
    :finished =>
      roomy_regions(atlas, opening_zoom(session).scale).filter(region => session.scope.has(region))
  }
}

fn mistaken(outcome: Outcome) -> Int? {
  if outcome.verdict == :right { none } else { outcome.picked }
}

// The others in the drill that her mistake has called for.
fn bystanders(outcome: Outcome) -> List<Int> {
  members = outcome.new_drill?.members else []
  members.filter(region => region != outcome.question.region and region != mistaken(outcome))
}

view Fog(atlas: Frozen<Atlas>, regions: List<Int>, has_pin: Bool, zoom: Zoom) {
  <radialGradient id="fog">
    <stop offset={thick_share} stop-color="#fbfaf6"/>
    <stop offset="1" stop-color="#fbfaf6" stop-opacity="0"/>
  </radialGradient>
  for region in regions {
    shape = atlas.shapes[region]
    middle = shape.bounds.middle()
    to_corner = middle.distance(Point(shape.bounds.left, shape.bounds.top))
    radius = ((to_corner + shallows_reach * pen_unit(zoom)) / thick_share).ceil()
    <circle class="fog" cx={middle.x} cy={middle.y} r={radius}/>
    if has_pin {
      <g class="pin" transform="translate({shape.heart.x} {shape.heart.y})">
        <g class="unzoomed"><circle r={pin_radius}/><text>"?"</text></g>
      </g>
    }
  }
}

view Answer(atlas: Frozen<Atlas>, outcome: Outcome) {
  for other in bystanders(outcome) {
    <Highlight atlas={atlas} region={other} tint={:neighbor}/>
  }
  if mistaken(outcome) is some(picked) {
    <Highlight atlas={atlas} region={picked} tint={:wrong}/>
  }
  <Highlight
    atlas={atlas}
    region={outcome.question.region}
    tint={if outcome.verdict == :right { :right } else { :chosen }}
  />
}
