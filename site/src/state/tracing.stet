// The map that she's tracing, which outlasts a reload.
import json { Json }
import storage
import extra/undo { History }
import ../map/covering { leave_out_covered }
import ../map/geometry { Point }
import ../map/region { OutlineMap, fewest_regions }
import ../trace/sketch { Sketch }
import ./library

const undo_steps = 200

// The whole tracing is saved after each click, which would be too slow with many more.
const most_corners_to_copy = 10_000

pub data Tracing is Json { title: Text = "", sketch: Sketch = Sketch {} }

var history = History<Sketch>.new(undo_steps)
live saved = storage.slot("tracing", Tracing {}, on.outside_change: @history.clear())

pub live title = @saved.value.title
pub live sketch = @saved.value.sketch
pub live is_under_way = @sketch != Sketch {}
pub live can_undo = @history.can_undo() or not @sketch.clicks.is_empty()
pub live regions = @sketch.regions

// A covered region stays in the tracing, so that she can get it back, but not in its map.
live uncovered = leave_out_covered(@regions)
pub live covered = @uncovered.covered
pub live can_finish = @uncovered.regions.size >= fewest_regions and @sketch.clicks.is_empty()

pub fn set_title(typed: Str) { @saved.change(it => it.title = typed) }

pub fn add_click(point: Point) {
  if @sketch.clicks.last() != point {
    step_to(Sketch { ..@sketch, clicks: @sketch.clicks + [point] })
  }
}

pub fn close_outline(name: Str) {
  var next = copy @sketch
  next.close_outline(name)
  step_to(next)
}

pub fn rename(index: Int, name: Str) {
  var next = copy @sketch
  next.rename(index, name)
  step_to(next)
}

pub fn remove(index: Int) {
  var next = copy @sketch
  next.regions.remove(index)
  step_to(next)
}

pub fn clear() { step_to(Sketch {}) }

pub fn undo() {
  var earlier = copy @sketch

  // A reload or another tab ends the history, but an open outline is its own record.
  if not @history.undo(edit earlier) { earlier.clicks.pop() }
  @saved.change(it => it.sketch = earlier)
}

fn step_to(next: Sketch) {
  @history.record(@sketch)
  @saved.change(it => it.sketch = next)
}

pub fn can_copy(map: OutlineMap) -> Bool {
  map.regions.sum(region => region.rings().sum(ring => ring.corners.size)) <= most_corners_to_copy
}

pub fn start_from(map: OutlineMap) {
  step_to(Sketch { regions: map.regions })
  set_title("{map.title}, revised")
}

pub fn as_map() -> OutlineMap { OutlineMap(@title, @uncovered.regions) }

// Until the map that she has added is on disk, the tracing is her only copy.
pub action clear_once_saved() {
  restart if running

  added = copy @saved.value
  await until library.are_maps_saved
  if @saved.value != added { return }
  @saved.set(Tracing {})
  @history.clear()
}
