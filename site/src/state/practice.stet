// The session with the map that's open.
import ../learn/session { Session }
import ../map/atlas { Atlas }
import ./library

pub var current: Session? = none

// This counts the sessions, so that a view can drop what it knew of the last one.
pub var edition = 0

task follow_open_map {
  restart on library.open_id, library.open_map

  @current = none
  if library.open_map is some(map) { begin(Frozen.of(Atlas(map.regions))) }
}

// If another tab has moved on, the next save from here mustn't undo its work.
task follow_saved_progress {
  restart on library.open_progress

  if @current is some(session) and session.progress != library.open_progress {
    begin(copy session.atlas)
  }
}

fn begin(atlas: Frozen<Atlas>) {
  @edition += 1
  @current = Session(atlas, library.open_progress, Random.below(1 << 32))
}

pub fn answer(picked: Int?) {
  if edit @current is some(session) { session.answer(picked) }
  save()
}

pub fn proceed() {
  if edit @current is some(session) { session.proceed() }
  save()
}

pub fn peek() {
  if edit @current is some(session) { session.peek() }
}

pub fn leave_drill() {
  if edit @current is some(session) { session.leave_drill() }
}

fn save() {
  if @current is some(session) and session.progress != library.open_progress {
    library.save_progress(library.open_id, session.progress)
  }
}
