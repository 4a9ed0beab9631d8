// Where she pastes outlines or opens a file of them, and sees the map before it's added.
import storage
import uploads { DropZone, FileButton }
import widgets/dialog { Dialog }
import ../learn/remarks { covered_notice, listed }
import ../map/paths { islands_path }
import ../map/region { OutlineMap }
import ../paste/draft { Draft }
import ../paste/geojson { american_west }
import ../paste/reading { Reading, read_pasted }
import ../state/library
import ../units/units { Units }
import ./layers { Thumbnail }

const placeholder = "Arden: 0,0 4,0 4,3 0,3\nBrevia: 4,0 7,1 4,3 | 8,0 9,0 9,1"

const draft_key = "typed-outlines"

// These outlast the dialog, so a stray click outside it loses nothing.
var title = ""
var draft = Draft { text: stored_draft(), seen: stored_draft() }
live typed = @draft.text
live other_tabs = storage.watch(draft_key, on.outside_change: @draft.follow(stored_draft()))

// A file may have megabytes, which would choke the text box.
var file_text: Text? = none
var is_file_unreadable = false

live reading = read_pasted(@file_text else @typed)

action open_file(file: File) {
  restart if running

  text = await Files.read_text(file)
  @is_file_unreadable = text is none
  if text is none { return }
  name = Files.name(file)
  @title = name.cut_last('.').0
  @file_text = text
}

fn stored_draft() -> Text { Storage.get(:local, draft_key) else "" }

fn try_example() {
  @draft.follow(stored_draft())
  if not @typed.is_blank() { return }
  @title = "The American West, roughly"
  set_typed(american_west)
}

fn set_typed(text: Str) {
  if @draft.change(text, stored_draft()) is some(kept) and Storage.set(:local, draft_key, kept) {
    @draft.seen = kept
  }

  drop_file()
}

// Until the map that she has added is on disk, what she typed is her only copy.
action clear_once_saved(map_id: Text) {
  restart if running

  added = copy @typed
  await until library.are_maps_saved
  if @typed == added and library.ids.has(map_id) { set_typed("") }
}

fn drop_file() {
  @file_text = none
  @is_file_unreadable = false
}

pub view PasteDialog(on.add: (OutlineMap, Units), on.close) {
  fn add() {
    :ready(fitted, kept) = @reading else return
    on.add((OutlineMap(@title, fitted.regions), kept.units))
    @title = ""

    // Adding a map has opened it.
    if @file_text is none { clear_once_saved(library.open_id) } else { drop_file() }
  }

  <Dialog class="paste" aria-label="Paste outlines" on.close={on.close()}>
    <h2>"Paste outlines"</h2>
    <form on.submit={add()}>
      <DropZone class="plain" on.files={for file in value { open_file(file) }}>
        <label>
          "Outlines"
          <textarea
            spellcheck="false"
            placeholder={placeholder}
            value={@typed}
            on.input={set_typed(value)}
          ></textarea>
        </label>
      </DropZone>
      <p class="muted">
        "Paste GeoJSON, or give each region a line with its name, a colon and its corners as x,y. Put a | before each island."
      </p>
      <div class="row">
        <FileButton class="small" multiple={false} on.files={for file in value { open_file(file) }}>
          "Open a file"
        </FileButton>
        <button
          type="button"
          class="small"
          disabled={not @typed.is_blank()}
          on.click={try_example()}
        >
          "Try an example"
        </button>
        if @file_text is not none and not @typed.is_blank() {
          <button type="button" class="small" on.click={drop_file()}>"Use what’s typed"</button>
        }
      </div>
      if @is_file_unreadable { <p class="danger" role="alert">"That file isn’t text."</p> }
      <Preview reading={@reading}/>
      <label>"Title" <input value={edit @title}/></label>
      <footer>
        <button type="button" on.click={on.close()}>"Cancel"</button>
        <button class="primary" disabled={@reading is not :ready(_, _)}>"Add this map"</button>
      </footer>
    </form>
  </Dialog>
}

view Preview(reading: Reading) {
  match reading {
    :blank => {}
    :refused(reason) => <p class="danger" role="status">{reason}</p>
    :ready(fitted, kept) => <div class="preview" role="status">
      <Thumbnail paths={fitted.regions.map(region => islands_path(region.islands))}/>
      <div>
        <p><b>"Found {fitted.regions.size} regions."</b></p>
        if not kept.units.all.is_empty() {
          <p>"Units: {listed(kept.units.ids().map(id => kept.units.all[id].name))}."</p>
        }
        if not fitted.left_out.is_empty() {
          <p class="warning">"Left out, as too small to draw: {listed(fitted.left_out)}."</p>
        }
        if not fitted.covered.is_empty() { <p class="warning">{covered_notice(fitted.covered)}</p> }
        for index, notice in kept.notices key index { <p class="warning">{notice}</p> }
      </div>
    </div>
  }
}
