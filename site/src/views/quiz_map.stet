// The map as it's shown in a drill. Its members are blank during a question, and shaded otherwise.
import extra/zoomable { Zoom }
import ../learn/question { Question }
import ../learn/session { Outcome, Session }
import ../map/atlas { Atlas }
import ../map/geometry { Point }
import ./clearings { clearings }
import ./layers { Borders, Ground, Highlight, roomy_regions }
import ./names { Names, pin_radius }
import ./opening { opening_zoom }
import ./sheet { dot_radius, pen_unit }

// The shallows echo a coast this far out to sea, in the pen's units.
const shallows_reach = 190.0

// Fog is thick for this share of its radius, and only then begins to thin.
const thick_share = 0.86

pub view QuizMap(session: Session, zoom: Zoom) {
  live atlas = session.atlas
  live is_unit = session.scope is :unit(_)
  live shades = session.progress.cards(@atlas).map(card => card.mastery())
  live cleared = clearings(session)
  live inks =
    session.question().map(question => @atlas.borders.map(border => question.ink_of(border)))

  <Ground
    atlas={@atlas}
    shades={if session.question() is none { some(@shades) } else { none }}
    colored={session.colored()}
    clearings={@cleared}
  />
  <Borders atlas={@atlas} inks={@inks}/>
  match session.stage {
    :meeting(region) => {
      <Highlight atlas={@atlas} region={region} tint={:chosen}/>
      <Names
        atlas={@atlas}
        regions={[region].list() + @atlas.neighbors(region)}
        zoom={zoom}
        stay_in_view={@is_unit}
      />
    }
    :asking(question) => {
      <Fog
        atlas={@atlas}
        regions={session.fogged()}
        has_pin={question.task == :identify}
        zoom={zoom}
      />
      <Hints atlas={@atlas} question={question} zoom={zoom} stay_in_view={@is_unit}/>
    }
    :answered(outcome) => <Answer
      atlas={@atlas}
      outcome={outcome}
      zoom={zoom}
      stay_in_view={@is_unit}
    />
    :finished => <Names atlas={@atlas} regions={roomy_members(session)} zoom={zoom}/>
  }
}

fn roomy_members(session: Session) -> List<Int> {
  roomy_regions(session.atlas, opening_zoom(session).scale)
    .filter(region => session.scope.has(region))
}

view Hints(atlas: Frozen<Atlas>, question: Question, zoom: Zoom, stay_in_view: Bool) {
  live dotted = question.dotted(atlas)
  live landmarks = question.landmarks(atlas)

  <Names
    atlas={atlas}
    regions={@landmarks}
    zoom={zoom}
    dotted={@dotted}
    pinned={if question.task == :identify { question.region } else { none }}
    stay_in_view={stay_in_view}
  />
  for region in @dotted {
    heart = atlas.shapes[region].heart
    <circle class="dot" cx={heart.x} cy={heart.y} r={dot_radius(zoom)}/>
  }
}

view Fog(atlas: Frozen<Atlas>, regions: List<Int>, has_pin: Bool, zoom: Zoom) {
  <radialGradient id="fog">
    <stop offset={thick_share} stop-color="#fbfaf6"/>
    <stop offset="1" stop-color="#fbfaf6" stop-opacity="0"/>
  </radialGradient>
  for region in regions {
    shape = atlas.shapes[region]
    middle = shape.bounds.middle()
    to_corner = middle.distance(Point(shape.bounds.left, shape.bounds.top))
    radius = ((to_corner + shallows_reach * pen_unit(zoom)) / thick_share).ceil()
    <circle class="fog" cx={middle.x} cy={middle.y} r={radius}/>
    if has_pin {
      <g class="pin" transform="translate({shape.heart.x} {shape.heart.y})">
        <g class="unzoomed"><circle r={pin_radius}/><text>"?"</text></g>
      </g>
    }
  }
}

view Answer(atlas: Frozen<Atlas>, outcome: Outcome, zoom: Zoom, stay_in_view: Bool) {
  live region = outcome.question.region
  live mistaken = if outcome.verdict == :right { none } else { outcome.picked }
  live others = (outcome.new_drill?.members else []).filter(it => it != @region and it != @mistaken)
  live named = [some(@region), @mistaken].filter_map(it => it) + @others

  for other in @others {
    <Highlight atlas={atlas} region={other} tint={:neighbor}/>
  }
  if @mistaken is some(picked) {
    <Highlight atlas={atlas} region={picked} tint={:wrong}/>
  }
  <Highlight
    atlas={atlas}
    region={@region}
    tint={if outcome.verdict == :right { :right } else { :chosen }}
  />
  <Names atlas={atlas} regions={@named} zoom={zoom} stay_in_view={stay_in_view}/>
}
