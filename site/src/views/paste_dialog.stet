// Where she pastes outlines or opens a file of them, and sees the map before it's added.
import uploads { DropZone, FileButton }
import widgets/dialog { Dialog }
import ../map/paths { islands_path }
import ../map/region { OutlineMap }
import ../paste/reading { Reading }
import ../state/library
import ../state/pasting
import ../units/units { Units }
import ../wording { covered_notice, listed }
import ./pictures { Thumbnail }

const placeholder = "Arden: 0,0 4,0 4,3 0,3\nBrevia: 4,0 7,1 4,3 | 8,0 9,0 9,1"

pub view PasteDialog(on.add: (OutlineMap, Units), on.close) {
  fn add() {
    :ready(fitted, kept) = pasting.reading else return
    on.add((OutlineMap(pasting.title, fitted.regions), kept.units))

    // Adding a map has opened it.
    pasting.finish(library.open_id)
  }

  <Dialog class="paste" aria-label="Paste outlines" on.close={on.close()}>
    <h2>"Paste outlines"</h2>
    <form on.submit={add()}>
      <DropZone class="plain" on.files={for file in value { pasting.open_file(file) }}>
        <label>
          "Outlines"
          <textarea
            spellcheck="false"
            placeholder={placeholder}
            value={pasting.typed}
            on.input={pasting.set_typed(value)}
          ></textarea>
        </label>
      </DropZone>
      <p class="muted">
        "Paste GeoJSON, or give each region a line with its name, a colon and its corners as x,y. Put a | before each island."
      </p>
      <div class="row">
        <FileButton
          class="small"
          multiple={false}
          on.files={for file in value { pasting.open_file(file) }}
        >
          "Open a file"
        </FileButton>
        <button
          type="button"
          class="small"
          disabled={not pasting.typed.is_blank()}
          on.click={pasting.try_example()}
        >
          "Try an example"
        </button>
        if pasting.has_file and not pasting.typed.is_blank() {
          <button type="button" class="small" on.click={pasting.drop_file()}>
            "Use what’s typed"
          </button>
        }
      </div>
      if pasting.is_file_unreadable { <p class="danger" role="alert">"That file isn’t text."</p> }
      <Preview reading={pasting.reading}/>
      <label>"Title" <input value={pasting.title} on.input={pasting.set_title(value)}/></label>
      <footer>
        <button type="button" on.click={on.close()}>"Cancel"</button>
        <button class="primary" disabled={pasting.reading is not :ready(_, _)}>
          "Add this map"
        </button>
      </footer>
    </form>
  </Dialog>
}

view Preview(reading: Reading) {
  match reading {
    :blank => {}
    :refused(reason) => <p class="danger" role="status">{reason}</p>
    :ready(fitted, kept) => <div class="preview" role="status">
      <Thumbnail paths={fitted.regions.map(region => islands_path(region.islands))}/>
      <div>
        <p><b>"Found {fitted.regions.size} regions."</b></p>
        if not kept.units.all.is_empty() {
          <p>"Units: {listed(kept.units.ids().map(id => kept.units.all[id].name))}."</p>
        }
        if not fitted.too_small.is_empty() {
          <p class="warning">"Left out, as too small to draw: {listed(fitted.too_small)}."</p>
        }
        if not fitted.covered.is_empty() { <p class="warning">{covered_notice(fitted.covered)}</p> }
        for index, notice in kept.notices key index { <p class="warning">{notice}</p> }
      </div>
    </div>
  }
}
