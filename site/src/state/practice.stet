// The session with the map that's open.
import ../learn/lookups { Event }
import ../learn/scope { Scope }
import ../learn/session { Session }
import ../map/atlas { Atlas }
import ./library
import ./saved_lookups

pub var current: Session? = none

// This counts the sessions, so that a view can drop what it knew of the last one.
pub var edition = 0

// What she has chosen to drill. A unit's name is no part of it, so renaming one ends no drill.
data Choice { map_id: Text, unit_id: Text?, members: Set<Text>? }

live choice = Choice {
  map_id: library.open_id,
  unit_id: library.chosen_unit_id,
  members: library.chosen_unit?.members,
}

var begun_with: Choice? = none

task follow_open_map {
  restart on library.open_id, library.open_map

  @current = none
  if library.open_map is some(map) { begin(Frozen.of(Atlas(map.regions))) }
}

task follow_choice {
  restart on @choice

  if @current is some(session) and has_new_choice() { begin(copy session.atlas) }
}

// Whether the session is with the map that's open, but no longer with the part that's chosen.
fn has_new_choice() -> Bool {
  @begun_with is some(begun) and begun.map_id == @choice.map_id and begun != @choice
}

// If another tab has moved on, the next save from here mustn't undo its work.
task follow_saved_progress {
  restart on library.open_progress

  if @current is some(session) and session.progress != library.open_progress {
    begin(copy session.atlas)
  }
}

fn begin(atlas: Frozen<Atlas>) {
  if has_new_choice() and asked() is some(region) { note(:interrupted(region)) }
  @edition += 1
  @begun_with = @choice
  scope: Scope = match @choice.members {
    some(names) => :unit(Set.of(atlas.indexes().filter(region => names.has(atlas.name(region)))))
    none => :whole_map
  }

  @current = Session(atlas, library.open_progress, Random.below(1 << 32), scope: scope)
  note(:began)
}

pub fn answer(picked: Int?) {
  if asked() is some(region) { note(:settled(region)) }
  if edit @current is some(session) { session.answer(picked) }
  save()
}

pub fn proceed() {
  if @current is some(session) and session.stage is :meeting(region) {
    note(:settled(session.atlas.name(region)))
  }

  if edit @current is some(session) { session.proceed() }
  save()
  note(:moved_on)
}

pub fn leave_drill() {
  if edit @current is some(session) { session.leave_drill() }
  note(:moved_on)
}

// She's looking at these regions with their names.
pub fn peek(names: [Text]) { note(:looked_at(names)) }

// This is the only way that a question is made practice for having been looked up.
fn note(event: Event) {
  var lookups = saved_lookups.load(library.open_id)
  is_spoiled = lookups.note(event, asked())
  saved_lookups.save(library.open_id, lookups)
  if is_spoiled and edit @current is some(session) { session.peek() }
}

// The name of the region that the open question is about.
fn asked() -> Text? {
  session = try @current
  session.atlas.name(try session.question()?.region)
}

fn save() {
  if @current is some(session) and session.progress != library.open_progress {
    library.save_progress(library.open_id, session.progress)
  }
}
