// A map that's being traced: the regions so far, and the clicks of the outline that she's on.
import json { Json }
import unicode
import ../map/geometry { Point, Ring }
import ../map/region { Region, nest }
import ../map/spelling { bare_letters, identity }
import ./snapping { corners_between, is_tangled }

pub table Refusal | message: Str {
  no_name         | "Give the region a name."
  name_taken      | "Another region has that name."
  no_area         | "Click at least three corners that aren’t in a line."
  tangled         | "This outline crosses itself more than once. Undo back to where it does."
}

pub data Sketch is Json { regions: List<Region> = [], clicks: List<Point> = [] }

pub fn Sketch.rings(self) -> List<Ring> { @regions.flat_map(region => region.rings()) }

// Her clicks, with the borders that they follow filled in. It ends back at the first.
pub fn Sketch.outline(self) -> List<Point> {
  rings = @rings()
  var points = @clicks.first_items(1).list()
  for index, click in @clicks {
    next = @clicks[(index + 1) % @clicks.size]
    points.append(corners_between(click, next, rings))
    points.push(next)
  }

  points
}

fn Sketch.find(self, name: Str) -> Int? {
  @regions.find_where(region => identity(region.name) == identity(name))
}

// Makes the outline a region, or an island of the one that has this name.
pub fn Sketch.close_outline(edit self, name: Str) {
  claim if fails { identical(self, old self) } else { @clicks.is_empty() }

  ring = Ring.through(@outline()) else fail Refusal.no_area
  if is_tangled(ring) { fail Refusal.tangled }
  if bare_letters(name).is_empty() { fail Refusal.no_name }
  match @find(name) {
    some(index) => @regions[index].islands = nest(@regions[index].rings() + [ring])
    none => @regions.push(Region { name: unicode.trim(name), islands: nest([ring]) })
  }

  @clicks.clear()
}

pub fn Sketch.rename(edit self, index: Int, name: Str) {
  if bare_letters(name).is_empty() { fail Refusal.no_name }
  if @find(name) is some(other) and other != index { fail Refusal.name_taken }
  @regions[index].name = unicode.trim(name)
}
