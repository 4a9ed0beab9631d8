// The card beside the map, at each stage of a session.
import icons { Icon }
import ../learn/card { name_goal, position_goal }
import ../learn/question { Question }
import ../learn/remarks
import ../learn/session { Outcome }
import ../map/atlas { Atlas }
import ../map/geometry { Point }
import ./pictures { Silhouette }
import ./piece { PieceInTray }
import ../map/spelling { region_named }
import ../state/library
import ../state/practice

pub view Meeting(atlas: Frozen<Atlas>, region: Int) {
  <p class="eyebrow">"A new region"</p>
  <h2>"Meet {atlas.name(region)}"</h2>
  <div class="tray"><Silhouette atlas={atlas} region={region}/></div>
  <p class="detail">{remarks.surroundings(atlas, region)}</p>
  <p class="muted">
    "Notice its shape and its neighbors. Each question gives you just one of them, and if you lean on one, you’ll lose it."
  </p>
  <Onward label="Got it"/>
}

pub view Asking(
  atlas: Frozen<Atlas>,
  question: Question,
  has_fog: Bool,
  edit aim: Point?,
  on.place: Point,
) {
  name = atlas.name(question.region)
  has_neighbors = not atlas.neighbors(question.region).is_empty()

  <h2>
    match question.task {
      :find => "Find {name}"
      :place => "Place {name}"
      :identify => "Name this region"
    }
  </h2>
  <p class="detail">{remarks.instruction(question.task, question.clue, has_neighbors)}</p>
  if question.task == :find and has_fog { <p class="detail">"It’s somewhere under the fog."</p> }
  if question.task == :identify {
    if question.clue == :neighbors {
      <p class="detail">{remarks.surroundings(atlas, question.region)}</p>
    }
    <NameForm atlas={atlas}/>
  } else if question.task == :place {
    <PieceInTray atlas={atlas} region={question.region} aim={edit @aim} on.place={on.place(value)}/>
  } else if question.clue == :shape {
    <div class="tray"><Silhouette atlas={atlas} region={question.region}/></div>
  }

  <button on.click={practice.answer(none)}>"I don’t know"</button>
}

view NameForm(atlas: Frozen<Atlas>) {
  var typed = ""
  var refused: Text? = none

  fn submit() {
    match region_named(atlas.names(), @typed) {
      some(region) => practice.answer(region)
      none => @refused = @typed
    }
  }

  <form class="one-line" on.submit={submit()}>
    <input
      aria-label="Its name"
      placeholder="Its name"
      autocomplete="off"
      spellcheck="false"
      autofocus
      value={edit @typed}
    />
    <button class="primary" disabled={@typed.is_blank()}>"Check"</button>
  </form>
  if @refused == @typed {
    <p class="warning" role="alert">
      "No region here has that name. Try again: it doesn’t count against you."
    </p>
  }
}

pub view Feedback(atlas: Frozen<Atlas>, outcome: Outcome) {
  live news = remarks.news(atlas, outcome)
  live is_routine = outcome.verdict == :right and @news is none

  task move_on {
    run while @is_routine

    await sleep(1400ms)
    practice.proceed()
  }

  <h2 class="verdict {outcome.verdict.name}">{remarks.headline(atlas, outcome)}</h2>
  <div class="tray">
    <Specimen
      class={if outcome.verdict == :right { "right" } else { "missed" }}
      atlas={atlas}
      region={outcome.question.region}
    />
    if outcome.verdict != :right and outcome.picked is some(picked) {
      <Specimen class="wrong" atlas={atlas} region={picked}/>
    }
  </div>
  if remarks.diagnosis(atlas, outcome) is some(diagnosis) { <p class="detail">{diagnosis}</p> }
  if outcome.verdict == :right {
    <div class="scores">
      <Score label="Name" score={outcome.after.name_score} goal={name_goal}/>
      <Score label="Position" score={outcome.after.position_score} goal={position_goal}/>
    </div>
  }
  if @news is some(news) { <p class="news">{news}</p> }
  if outcome.new_drill is some(drill) {
    <Onward label="Drill this {drill.kind.name}"/>
  } else if not @is_routine {
    <Onward label="Next"/>
  }
}

view Score(label: Str, score: Int, goal: Int) {
  <p role="img" aria-label="{label}: {score} of {goal}">
    {label}
    for step in 0..goal { <span class="pip" class.earned={step < score}></span> }
  </p>
}

view Specimen(atlas: Frozen<Atlas>, region: Int, ...figure) {
  <figure ...>
    <Silhouette atlas={atlas} region={region}/>
    <figcaption>{atlas.name(region)}</figcaption>
  </figure>
}

// `unit_name` is none if it's the whole map that she has finished.
pub view Finished(unit_name: Text?, region_count: Int) {
  <p class="eyebrow">
    if unit_name is none { "The whole map" } else { "The whole unit" }
  </p>
  <h2>"You know {unit_name else "it"} by heart"</h2>
  <div class="tray trophy"><Icon name={icons.trophy}/></div>
  <p class="detail">"You’ve recalled the name and the position of all {region_count} regions."</p>
  <Onward label="Keep reviewing"/>
  if unit_name is not none {
    <button on.click={library.choose_unit(none)}>"Drill the whole map"</button>
  }
}

view Onward(label: Str) {
  <button class="primary" autofocus on.click={practice.proceed()}>
    {label}
    <Icon name={icons.arrow_right}/>
  </button>
}
