// The drill: the map, and the card that asks about it.
import extra/zoomable { Zoom }
import ../learn/session { Session }
import ../map/geometry { Point }
import ../map/land { clicked }
import ../state/library
import ../state/practice
import ./conditions { ClueBadges, DrillBanner }
import ./opening { opening_zoom }
import ./pictures { Silhouette }
import ./piece { PieceOnMap }
import ./prompts { Asking, Feedback, Finished, Meeting }
import ./quiz_map { QuizMap }
import ./sheet { Sheet, dot_radius, in_view, reach }
import ./standing { Standing }
import ./unit_choice { UnitChoice }

pub view Quiz(session: Session) {
  var zoom = Zoom()
  var aim: Point? = none
  var has_hit_water = false
  live atlas = session.atlas
  live lone_region = if session.question() is some(question)
      and question.task == :identify
      and question.clue == :shape {
    some(question.region)
  } else {
    none
  }

  task set_the_stage {
    restart on session.stage, session.drill

    @has_hit_water = false
    @zoom = opening_zoom(session)
    if session.question() is some(question) and question.task != :identify {
      // Enter mustn't pick where the crosshair was left, if she can't see it there.
      if @aim is some(point) and not in_view(@zoom).holds(point) { @aim = none }
      Window.focus("map")
    }
  }

  fn pick(point: Point) {
    match session.stage {
      :meeting(region) => if clicked(@atlas.lands, point, reach(@zoom)) == region {
        practice.proceed()
      }
      :asking(question) if question.task != :identify => match question.picked_at(
        @atlas,
        point,
        reach(@zoom),
        dot_radius(@zoom),
      ) {
        some(picked) => practice.answer(picked)
        none => @has_hit_water = true
      }
      else => {}
    }
  }

  <div class="desk">
    <div
      class="stage"
      class.covered={@lone_region is not none}
      class.on-grey={session.scope is :unit(_) and session.question() is not none}
    >
      <Sheet label="The blank map" zoom={edit @zoom} aim={edit @aim} on.pick={pick(value)}>
        <QuizMap session={session} zoom={@zoom}/>
        if session.question() is some(question) and question.task == :place and @aim is some(aim) {
          <PieceOnMap shape={@atlas.shapes[question.region]} aim={aim}/>
        }
      </Sheet>
      if @lone_region is some(region) {
        <div class="lone" role="img" aria-label="A region’s silhouette">
          <Silhouette atlas={@atlas} region={region}/>
        </div>
      }
    </div>
    <section class="panel prompt" aria-live="polite" tabindex="-1">
      <UnitChoice/>
      if session.question() is some(question) {
        if session.drill is some(drill) {
          <DrillBanner drill={drill} question={question}/>
        } else if question.is_practice {
          <p class="muted">"You’ve just seen the names, so this one is practice."</p>
        }
        <ClueBadges given={question.clue} lean={session.card(question.region).lean()}/>
      }
      match session.stage {
        :meeting(region) => <Meeting key={region} atlas={@atlas} region={region}/>
        :asking(question) => <Asking
          atlas={@atlas}
          question={question}
          has_fog={not session.fogged().is_empty()}
          aim={edit @aim}
          on.place={pick(value)}
        />
        :answered(outcome) => <Feedback atlas={@atlas} outcome={outcome}/>
        :finished => <Finished
          unit_name={library.chosen_unit?.name}
          region_count={session.member_cards().size}
        />
      }
      if @has_hit_water {
        <p class="warning" role="alert">"That’s open water. Try again."</p>
      }
    </section>
    <Standing cards={session.member_cards()}/>
  </div>
}
