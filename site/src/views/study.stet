// The whole map with its names, to look over at leisure and to make units of.
import extra/zoomable { Zoom }
import ../learn/session { Session }
import ../map/atlas { Atlas }
import ../map/geometry { Point }
import ../map/land { clicked }
import ../state/library
import ../state/practice
import ../units/roster { Roster }
import ./layers { Borders, Ground, Highlight, Labels, all_drawn }
import ./names { roomy_regions }
import ./pictures { Silhouette }
import ./sheet { Sheet, reach, zoom_on }
import ./region_table { RegionTable }
import ./standing { Standing }
import ./unit_editor { UnitEditor }
import ./unit_list { UnitList }

pub view Study(session: Session) {
  var zoom = Zoom()
  var chosen: Int? = none

  // While she makes or changes a unit, these are its id and its members.
  var edited_id: Text? = none
  var roster = Roster()
  live atlas = session.atlas
  live masteries = session.progress.cards(@atlas).map(card => card.mastery())
  live roomy = roomy_regions(@atlas, @zoom.scale)

  task own_up {
    restart on practice.edition

    practice.peek(@atlas.names())
  }

  fn pick(point: Point) {
    @chosen = clicked(@atlas.lands, point, reach(@zoom))
    if @edited_id is not none and @chosen is some(region) { @roster.toggle(region) }
  }

  fn edit_unit(id: Str) {
    members = library.open_units.all.get(id)?.members else Set()
    @roster = Roster(@atlas.indexes().filter(region => members.has(@atlas.name(region))))
    @edited_id = id
  }

  fn close_editor() {
    @edited_id = none
    @chosen = none
    Window.focus("new-unit")
  }

  fn go_to(region: Int) {
    @chosen = region
    @zoom = zoom_on(@atlas.shapes[region].bounds)
    Window.scroll_into_view("desk")
  }

  <div class="desk" id="desk">
    <Sheet label="The map with its names" zoom={edit @zoom} on.pick={pick(value)}>
      <Ground atlas={@atlas} look={:shaded(@masteries)} colored={:whole_map}/>
      <Borders atlas={@atlas} inks={all_drawn(@atlas)}/>
      if @edited_id is not none {
        for member in @atlas.indexes().filter(region => @roster.has(region)) {
          <Highlight atlas={@atlas} region={member} tint={:chosen}/>
        }
      } else if @chosen is some(region) {
        for other in @atlas.neighbors(region) {
          <Highlight atlas={@atlas} region={other} tint={:neighbor}/>
        }
        for other in @atlas.lookalikes(region) {
          <Highlight atlas={@atlas} region={other} tint={:lookalike}/>
        }
        <Highlight atlas={@atlas} region={region} tint={:chosen}/>
      }
      <Labels
        atlas={@atlas}
        regions={@atlas.indexes().filter(region => region == @chosen or @roomy.has(region))}
      />
    </Sheet>
    if @edited_id is some(id) {
      <UnitEditor key={id} atlas={@atlas} id={id} roster={edit @roster} on.close={close_editor()}/>
    } else {
      <section class="panel prompt" aria-live="polite">
        if @chosen is some(region) {
          <Facts atlas={@atlas} region={region} on.choose={go_to(value)}/>
        } else {
          <p class="eyebrow">"Study"</p>
          <h2>"Look it over"</h2>
          <p>"Click a region to see who borders it, and which faraway regions look like it."</p>
        }
        <UnitList progress={session.progress} on.edit={edit_unit(value)}/>
      </section>
    }
    <Standing cards={session.progress.cards(@atlas)}/>
  </div>
  <RegionTable session={session} on.choose={go_to(value)}/>
}

view Facts(atlas: Frozen<Atlas>, region: Int, on.choose: Int) {
  live neighbors = atlas.neighbors(region)
  live lookalikes = atlas.lookalikes(region)

  <header class="titled-shape">
    <h2>{atlas.name(region)}</h2>
    <Silhouette atlas={atlas} region={region}/>
  </header>
  <h3 class="eyebrow neighbor">"Shares a border with"</h3>
  if @neighbors.is_empty() { <p class="muted">"No other region."</p> }
  <ul class="chips neighbors">
    for other in @neighbors {
      <li><button class="small" on.click={on.choose(other)}>{atlas.name(other)}</button></li>
    }
  </ul>
  <h3 class="eyebrow lookalike">"Looks like"</h3>
  if @lookalikes.is_empty() { <p class="muted">"Nothing far away."</p> }
  <ul class="chips lookalikes">
    for other in @lookalikes {
      <li>
        <button class="small" on.click={on.choose(other)}>
          <Silhouette atlas={atlas} region={other}/>
          "{atlas.name(other)}, {atlas.likeness(region, other)}%"
        </button>
      </li>
    }
  </ul>
}
