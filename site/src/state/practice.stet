// The session with the map that's open.
import json { Json }
import storage
import ../learn/interruptions { Interruptions, Subject }
import ../learn/scope { Scope }
import ../learn/session { Session }
import ../map/atlas { Atlas }
import ./library

pub var current: Session? = none

// This counts the sessions, so that a view can drop what it knew of the last one.
pub var edition = 0

// The ids of the maps whose open question she has looked up. A new session would ask it again.
data LookedUp is Json { ids: List<Text> = [] }

live looked_up = storage.slot("looked-up", LookedUp {})
live interruptions = storage.slot("interruptions", Interruptions())

// What she has chosen to drill. A unit's name is no part of it, so renaming one ends no drill.
data Choice { map_id: Text, unit_id: Text?, members: Set<Text>? }

live choice = Choice {
  map_id: library.open_id,
  unit_id: library.chosen_unit_id,
  members: library.chosen_unit?.members,
}

var begun_with: Choice? = none

task follow_open_map {
  restart on library.open_id, library.open_map

  @current = none
  if library.open_map is some(map) { begin(Frozen.of(Atlas(map.regions))) }
}

task follow_choice {
  restart on @choice

  if @current is some(session) and has_new_choice() { begin(copy session.atlas) }
}

// Whether the session is with the map that's open, but no longer with the part that's chosen.
fn has_new_choice() -> Bool {
  @begun_with is some(begun) and begun.map_id == @choice.map_id and begun != @choice
}

// If another tab has moved on, the next save from here mustn't undo its work.
task follow_saved_progress {
  restart on library.open_progress

  if @current is some(session) and session.progress != library.open_progress {
    begin(copy session.atlas)
  }
}

fn begin(atlas: Frozen<Atlas>) {
  if has_new_choice() and asked() is some(subject) {
    was_looked_up = @looked_up.value.ids.has(subject.map_id)
    @interruptions.change(it => it.add(subject, was_looked_up))
  }

  @edition += 1
  @begun_with = @choice
  scope: Scope = match @choice.members {
    some(names) => :unit(Set.of(atlas.indexes().filter(region => names.has(atlas.name(region)))))
    none => :whole_map
  }

  @current = Session(atlas, library.open_progress, Random.below(1 << 32), scope: scope)
  if @looked_up.value.ids.has(library.open_id) { make_practice() }
  resume_interrupted()
}

// What the open question is about.
fn asked() -> Subject? {
  session = try @current
  subject_for(session.atlas, try session.question()?.region)
}

fn subject_for(atlas: Atlas, region: Int) -> Subject {
  Subject { map_id: library.open_id, region: atlas.name(region) }
}

pub fn answer(picked: Int?) {
  if asked() is some(subject) { settle(subject) }
  if edit @current is some(session) { session.answer(picked) }
  save()
}

pub fn proceed() {
  if @current is some(session) and session.stage is :meeting(region) {
    settle(subject_for(session.atlas, region))
  }

  if edit @current is some(session) { session.proceed() }
  save()
  resume_interrupted()
}

// She's looking at these regions with their names.
pub fn peek(names: [Text]) {
  if asked() is some(subject) and names.has(subject.region) { make_practice() }
  var changed = copy @interruptions.value
  changed.look_up(library.open_id, names)
  if changed != @interruptions.value { @interruptions.set(changed) }
}

fn resume_interrupted() {
  if asked() is some(subject) and @interruptions.value.is_looked_up(subject) { make_practice() }
}

fn make_practice() {
  if edit @current is some(session) { session.peek() }
  if asked() is not none { set_looked_up(true) }
}

// Once she has answered about a region or met it, the next question is a new one.
fn settle(subject: Subject) {
  set_looked_up(false)
  var changed = copy @interruptions.value
  changed.settle(subject)
  if changed != @interruptions.value { @interruptions.set(changed) }
}

fn set_looked_up(is_so: Bool) {
  id = copy library.open_id
  if @looked_up.value.ids.has(id) == is_so { return }
  @looked_up.change(it => {
    it.ids.retain(other => other != id)
    if is_so { it.ids.push(id) }
  })
}

pub fn leave_drill() {
  if edit @current is some(session) { session.leave_drill() }
  resume_interrupted()
}

fn save() {
  if @current is some(session) and session.progress != library.open_progress {
    library.save_progress(library.open_id, session.progress)
  }
}
