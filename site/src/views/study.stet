// The whole map with its names, to look over at leisure.
import extra/zoomable { Zoom }
import ../learn/session { Session }
import ../map/atlas { Atlas }
import ../map/region { clicked }
import ../state/practice
import ./layers { Borders, Highlight, Labels, Land, Silhouette, roomy_regions }
import ./sheet { Sheet, reach, zoom_on }
import ./region_table { RegionTable }
import ./standing { Standing }

pub view Study(session: Session) {
  var zoom = Zoom()
  var chosen: Int? = none
  live atlas = session.atlas
  live roomy = roomy_regions(@atlas, @zoom.scale)

  task own_up { practice.peek() }

  fn go_to(region: Int) {
    @chosen = region
    @zoom = zoom_on(@atlas.shapes[region].bounds)
    Window.scroll_into_view("desk")
  }

  <div class="desk" id="desk">
    <Sheet
      label="The map with its names"
      zoom={edit @zoom}
      on.pick={@chosen = clicked(@atlas.regions, value, reach(@zoom))}
    >
      <Land atlas={@atlas} shades={session.progress.cards(@atlas).map(card => card.mastery())}/>
      <Borders atlas={@atlas}/>
      if @chosen is some(region) {
        for other in @atlas.neighbors(region) {
          <Highlight atlas={@atlas} region={other} tint={:neighbor}/>
        }
        for other in @atlas.lookalikes(region) {
          <Highlight atlas={@atlas} region={other} tint={:lookalike}/>
        }
        <Highlight atlas={@atlas} region={region} tint={:chosen}/>
      }
      <Labels
        atlas={@atlas}
        regions={@atlas.indexes().filter(region => region == @chosen or @roomy.has(region))}
      />
    </Sheet>
    <section class="panel prompt" aria-live="polite">
      if @chosen is some(region) {
        <Facts atlas={@atlas} region={region} on.choose={go_to(value)}/>
      } else {
        <p class="eyebrow">"Study"</p>
        <h2>"Look it over"</h2>
        <p>"Click a region to see who borders it, and which faraway regions look like it."</p>
      }
    </section>
    <Standing session={session}/>
  </div>
  <RegionTable session={session} on.choose={go_to(value)}/>
}

view Facts(atlas: Frozen<Atlas>, region: Int, on.choose: Int) {
  live neighbors = atlas.neighbors(region)
  live lookalikes = atlas.lookalikes(region)

  <header class="titled-shape">
    <h2>{atlas.name(region)}</h2>
    <Silhouette atlas={atlas} region={region}/>
  </header>
  <h3 class="eyebrow neighbor">"Shares a border with"</h3>
  if @neighbors.is_empty() { <p class="muted">"No other region."</p> }
  <ul class="chips neighbors">
    for other in @neighbors {
      <li><button class="small" on.click={on.choose(other)}>{atlas.name(other)}</button></li>
    }
  </ul>
  <h3 class="eyebrow lookalike">"Looks like"</h3>
  if @lookalikes.is_empty() { <p class="muted">"Nothing far away."</p> }
  <ul class="chips lookalikes">
    for other in @lookalikes {
      <li>
        <button class="small" on.click={on.choose(other)}>
          <Silhouette atlas={atlas} region={other}/>
          "{atlas.name(other)}, {atlas.likeness(region, other)}%"
        </button>
      </li>
    }
  </ul>
}
