// The screen for tracing a map of her own.
import icons { Icon }
import uploads { FileButton }
import widgets/toasts
import ../map/atlas { Atlas }
import ../map/region { OutlineMap }
import ../state/practice
import ../state/tracing
import ../trace/sketch { Refusal }
import ../wording { covered_notice, listed }
import ./tracing_sheet { TracingSheet }

// This outlasts a look at another screen, though not a reload.
var picture: File? = none

pub view Tracer(on.finish: OutlineMap) {
  live atlas = Frozen.of(Atlas(tracing.regions))
  live names = tracing.regions.map(region => region.name)

  // A copy of the map that she's drilling gives away as much as Study does.
  task own_up {
    restart on practice.edition, @names

    practice.peek(@names)
  }

  <div class="desk tracer">
    <TracingSheet atlas={@atlas} picture={@picture} on.close={Window.focus("region-name")}/>
    <section class="panel prompt">
      <h2>"Trace a map"</h2>
      <p class="muted">
        "Click a region’s corners, and then name it. Click two points on a border, and the outline follows it. Use a name again to add an island."
      </p>
      <div class="row">
        <FileButton
          class="small"
          accept="image/*"
          multiple={false}
          on.files={@picture = value.first()}
        >
          <Icon name={icons.image}/>"Trace a picture"
        </FileButton>
        <button class="small" disabled={not tracing.can_undo} on.click={tracing.undo()}>
          "Undo"
        </button>
        <button class="small" disabled={not tracing.is_under_way} on.click={tracing.clear()}>
          "Clear"
        </button>
      </div>
      <OutlineForm/>
      <ul class="traced-regions" tabindex="-1">
        for index, land in @atlas.lands key index {
          <TracedRegion index={index} name={land.name} neighbors={@atlas.neighbor_names(index)}/>
        }
      </ul>
    </section>
    <form
      class="panel finish"
      on.submit={
        @picture = none
        on.finish(tracing.as_map())
        tracing.clear_once_saved()
      }
    >
      if not tracing.covered.is_empty() {
        <p class="warning" role="status">{covered_notice(tracing.covered)}</p>
      }
      <div class="one-line">
        <input
          aria-label="Title"
          placeholder="Title"
          value={tracing.title}
          on.input={tracing.set_title(value)}
        />
        <button class="primary" disabled={not tracing.can_finish}>"Drill this map"</button>
      </div>
      if not tracing.sketch.clicks.is_empty() {
        <p class="muted">"Name the outline that you’re on, or undo it."</p>
      } else if not tracing.can_finish {
        <p class="muted">"A map needs at least two regions."</p>
      }
    </form>
  </div>
}

view OutlineForm() {
  var name = ""
  var refusal: Refusal? = none

  task drop_stale_refusal {
    restart on @name, tracing.sketch

    @refusal = none
  }

  fn add() {
    tracing.close_outline(@name) catch reason {
      @refusal = reason
      return
    }

    @name = ""
  }

  <form class="one-line" on.submit={add()}>
    <input
      id="region-name"
      aria-label="Region’s name"
      placeholder="Region’s name"
      autocomplete="off"
      value={edit @name}
    />
    <button>"Add outline"</button>
  </form>
  if @refusal is some(refusal) { <p class="danger" role="alert">{refusal.message}</p> }
}

view TracedRegion(index: Int, name: Str, neighbors: [Text]) {
  <li>
    <input
      aria-label="Rename {name}"
      value={name}
      on.change={tracing.rename(index, value) catch refusal {
        toasts.show(refusal.message, kind: :error)
      }}
    />
    <button class="ghost icon small" aria-label="Remove {name}" on.click={tracing.remove(index)}>
      <Icon name={icons.x}/>
    </button>
    <small class="muted">
      if neighbors.is_empty() { "Borders nothing" } else { "Borders {listed(neighbors)}" }
    </small>
  </li>
}
