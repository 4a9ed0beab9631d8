// The map as it's shown in a drill. It's blank while a question is open, and shaded otherwise.
import ../learn/question { Question }
import ../learn/session { Outcome, Session }
import ../map/atlas { Atlas, Shape }
import ../map/geometry { Point }
import ./layers { Borders, Highlight, Labels, Land, roomy_regions }

pub view QuizMap(session: Session, dot_radius: F64) {
  live atlas = session.atlas
  live shades = session.progress.cards(@atlas).map(card => card.mastery())
  live inks =
    session.question().map(question => @atlas.borders.map(border => question.ink_of(border)))

  <Land atlas={@atlas} shades={if session.question() is none { some(@shades) } else { none }}/>
  <Borders atlas={@atlas} inks={@inks}/>
  match session.stage {
    :meeting(region) => {
      <Highlight atlas={@atlas} region={region} tint={:chosen}/>
      <Labels atlas={@atlas} regions={@atlas.neighbors(region) + [region]}/>
    }
    :asking(question) => <Hints atlas={@atlas} question={question} dot_radius={dot_radius}/>
    :answered(outcome) => <Answer atlas={@atlas} outcome={outcome}/>
    :finished => <Labels atlas={@atlas} regions={roomy_regions(@atlas, 1.0)}/>
  }
}

view Hints(atlas: Frozen<Atlas>, question: Question, dot_radius: F64) {
  live dotted = question.dotted(atlas)
  live landmarks = question.landmarks(atlas)

  if question.task == :identify and question.clue == :neighbors {
    <Fog shape={atlas.shapes[question.region]}/>
  }
  <Labels atlas={atlas} regions={@landmarks} dotted={@dotted}/>
  for region in @dotted {
    heart = atlas.shapes[region].heart
    <circle class="dot" cx={heart.x} cy={heart.y} r={dot_radius}/>
  }
}

// Erasing a region's borders would still leave its coast to go by.
view Fog(shape: Shape) {
  middle = shape.bounds.middle()

  // It's thick as far out as the shape's corners, and only then begins to thin.
  radius = (1.2 * middle.distance(Point(shape.bounds.left, shape.bounds.top))).ceil()

  <radialGradient id="fog">
    <stop offset="0.86" stop-color="#fbfaf6"/>
    <stop offset="1" stop-color="#fbfaf6" stop-opacity="0"/>
  </radialGradient>
  <circle class="fog" cx={middle.x} cy={middle.y} r={radius}/>
  <g class="pin" transform="translate({shape.heart.x} {shape.heart.y})">
    <g class="unzoomed"><circle r="150"/><text>"?"</text></g>
  </g>
}

view Answer(atlas: Frozen<Atlas>, outcome: Outcome) {
  live region = outcome.question.region
  live mistaken = if outcome.verdict == :right { none } else { outcome.picked }
  live others = (outcome.new_drill?.members else []).filter(it => it != @region and it != @mistaken)

  for other in @others {
    <Highlight atlas={atlas} region={other} tint={:neighbor}/>
  }
  if @mistaken is some(picked) {
    <Highlight atlas={atlas} region={picked} tint={:wrong}/>
  }
  <Highlight
    atlas={atlas}
    region={@region}
    tint={if outcome.verdict == :right { :right } else { :chosen }}
  />
  if @mistaken is some(picked) { <Labels atlas={atlas} regions={[picked]}/> }
  <Labels atlas={atlas} regions={@others + [@region]}/>
}
