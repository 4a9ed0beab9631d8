// The outlines that she's typing or has opened. They outlast the dialog, so a stray click outside
// it loses nothing, and what's typed outlasts a reload too.
import storage
import ../paste/draft { Draft }
import ../paste/geojson { american_west }
import ../paste/reading { read_pasted }
import ./library

pub const draft_key = "typed-outlines"

pub var title = ""
var draft = Draft(stored_draft())
pub live typed = @draft.text
live other_tabs = storage.watch(draft_key, on.outside_change: @draft.follow(stored_draft()))

// A file may have megabytes, which would choke the text box.
var file_text: Text? = none
pub live has_file = @file_text is not none
pub var is_file_unreadable = false

pub live reading = read_pasted(@file_text else @typed)

fn stored_draft() -> Text { Storage.get(:local, draft_key) else "" }

pub fn set_title(text: Str) { @title = text }

pub fn set_typed(text: Str) {
  stored = stored_draft()
  was_stored = @draft.to_store(text, stored) is some(kept) and Storage.set(:local, draft_key, kept)
  @draft.change(text, stored, was_stored)
  drop_file()
}

pub fn try_example() {
  @draft.follow(stored_draft())
  if not @typed.is_blank() { return }
  @title = "The American West, roughly"
  set_typed(american_west)
}

pub action open_file(file: File) {
  restart if running

  text = await Files.read_text(file)
  @is_file_unreadable = text is none
  if text is none { return }
  name = Files.name(file)
  @title = name.cut_last('.').0
  @file_text = text
}

pub fn drop_file() {
  @file_text = none
  @is_file_unreadable = false
}

// She has added what was read, as the map that has this id.
pub fn finish(map_id: Text) {
  @title = ""
  if @has_file { drop_file() } else { clear_once_saved(map_id) }
}

// Until the map that she has added is on disk, what she typed is her only copy.
action clear_once_saved(map_id: Text) {
  restart if running

  added = copy @typed
  await until library.are_maps_saved
  if @typed == added and library.ids.has(map_id) { set_typed("") }
}
