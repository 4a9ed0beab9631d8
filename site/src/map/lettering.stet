// Finds room on the map for each name. Names keep their size on screen, so all of this is in the
// pen's units, and the map's points spread out as it's zoomed.

// A line of the lettering in map.css is this high, and has this much air at each end.
const line_height = 240
const air = 30

// A name that's moved leaves this much room for its line, and looks this far for a place.
const shortest_leader = 140
const farthest_move = 3000
const sideways_step = 200

pub data Box { left: Int, top: Int, right: Int, bottom: Int }

pub fn Box.around(x: Int, y: Int, across: Int, down: Int) -> Box {
  Box { left: x - across, top: y - down, right: x + across, bottom: y + down }
}

fn Box.shrunk(self, by: Int) -> Box {
  Box { left: @left + by, top: @top + by, right: @right - by, bottom: @bottom - by }
}

fn Box.overlaps(self, other: Box) -> Bool {
  @left < other.right and other.left < @right and @top < other.bottom and other.top < @bottom
}

fn Box.covers(self, other: Box) -> Bool {
  @left <= other.left and other.right <= @right and @top <= other.top and other.bottom <= @bottom
}

// `x` and `y` are its region's middle. It belongs there, or `lift` above that to clear a dot.
pub data Name { x: Int, y: Int, lift: Int, width: Int }

// Where the middle of a name is drawn, counting from its region's middle.
pub data Offset { x: Int, y: Int }

fn Name.home(self) -> Offset { Offset { x: 0, y: -@lift } }

fn Name.box(self, offset: Offset) -> Box {
  Box.around(@x + offset.x, @y + offset.y, @width / 2 + air, line_height / 2)
}

// Where a line from its region's middle meets the name. It's none if the name hasn't been moved.
pub fn Name.leader(self, offset: Offset) -> Offset? {
  claim (result is none) == (offset.x == 0 and offset.y == -@lift)

  if offset == @home() { return none }
  (across, down) = (@width.abs() / 2 + air, line_height / 2 - air)
  Offset {
    x: Int(0).clamp(offset.x - across, offset.x + across),
    y: Int(0).clamp(offset.y - down, offset.y + down),
  }
}

// The page fits each name to this width, so that it's right whichever font the device has.
pub fn width_of(name: Str) -> Int { name.chars.list().sum(letter => letter_width(letter)) }

fn letter_width(letter: Char) -> Int {
  match letter {
    'i' | 'j' | 'l' | ' ' | '.' | ',' | '\'' | '’' => 50
    'f' | 'r' | 't' | 'I' | '-' => 70
    'm' | 'w' | 'M' | 'W' => 155
    'A'..='Z' => 125
    // These accents sit on the letter before them, and the scripts of East Asia are square.
    '\u{300}'..='\u{36f}' => 0
    '\u{2e80}'..='\u{10ffff}' => 175
    else => 95
  }
}

// The part of the sheet that's on the screen, and the corner of it that the zoom buttons cover.
pub data View { box: Box, buttons: Box }

// A name that's wider than this has to be squeezed to fit in the view.
pub fn View.widest_name(self) -> Int { @box.right - @box.left - 2 * (shortest_leader + air) }

// Where to draw each name. If there's room, they stay on the sheet, and keep off the `marks` and
// the middles of each other's regions. Given a `view`, they stay in that.
pub fn arrange(names: [Name], marks: [Box], sheet: Box, view: View? = none) -> List<Offset> {
  claim result.size == names.size

  // No name is ever printed over another.
  claim every later in 0..names.size {
    every earlier in 0..later {
      (ours, theirs) = (names[later], names[earlier])
      across = (ours.x + result[later].x) - (theirs.x + result[earlier].x)
      down = (ours.y + result[later].y) - (theirs.y + result[earlier].y)
      2 * across.abs() > ours.width + theirs.width or down.abs() >= line_height
    }
  }

  middles = names.map(name => Box.around(name.x, name.y, air, air))
  homes = names.map(name => name.box(name.home()))
  moves = moves_by_distance()
  var offsets = List<Offset>(), taken = List<Box>()
  for index, name in names {
    in_the_way = taken + marks + middles[..index] + middles[index + 1..]

    // If it moves, it mustn't take the place of a name that's still to come.
    reserved = homes[index + 1..]
    wanted = if view is some(shown) {
      place_in_view(name, moves, in_the_way, reserved, taken, shown)
    } else if fits(homes[index], in_the_way, sheet) {
      name.home()
    } else {
      best_move(name, moves, in_the_way + reserved, sheet) else name.home()
    }

    offset = first_gap_below(name, wanted, taken)
    offsets.push(offset)
    taken.push(name.box(offset))
  }

  offsets
}

fn place_in_view(
  name: Name,
  moves: [Offset],
  in_the_way: [Box],
  reserved: [Box],
  taken: [Box],
  view: View,
) -> Offset {
  avoided = in_the_way.filter(other => other.overlaps(view.box)) + [view.buttons]
  is_in_view = view.box.covers(Box.around(name.x, name.y, 0, 0))
  if is_in_view and fits(name.box(name.home()), avoided, view.box) { return name.home() }

  // A line that leaves the view needs room to be seen before it does.
  room = if is_in_view { view.box } else { view.box.shrunk(shortest_leader) }
  (least, most) = name.offsets_within(room)
  start = if is_in_view {
    Offset { x: 0, y: 0 }
  } else {
    Offset { x: max(least.x, min(0, most.x)), y: max(least.y, min(0, most.y)) }
  }

  nearby = moves.map(move => Offset { x: start.x + move.x, y: start.y + move.y })
  if best_move(name, nearby, avoided + reserved, room) is some(move) { return move }

  // It's better far off, or among the dots, than out of sight.
  var free = List<Offset>()
  for y in least.y..=most.y by line_height / 2 {
    for x in least.x..=most.x by sideways_step { free.push(Offset { x, y }) }
  }

  blocked = taken + [view.buttons]
  free.retain(move => move != name.home() and fits(name.box(move), blocked, room))
  free.min_by(move => move.cost()) else name.home()
}

// The offsets that put it in the top left and the bottom right corners of the room.
fn Name.offsets_within(self, room: Box) -> (Offset, Offset) {
  box = @box(Offset { x: 0, y: 0 })
  (
    Offset { x: room.left - box.left, y: room.top - box.top },
    Offset { x: room.right - box.right, y: room.bottom - box.bottom },
  )
}

// The nearest place that's free. A line that passed under a dot would seem to end there, so it's
// one whose line is clear too, if there are any.
fn best_move(name: Name, moves: [Offset], in_the_way: [Box], sheet: Box) -> Offset? {
  (start, around) =
    (Box.around(name.x, name.y, 0, 0), Box.around(name.x, name.y, shortest_leader, shortest_leader))
  avoidable = in_the_way.filter(other => not other.covers(start))
  var nearest: Offset? = none
  for move in moves {
    box = name.box(move)
    if box.overlaps(around) or not fits(box, in_the_way, sheet) { continue }
    end = name.leader(move) else continue
    if not avoidable.any(other => is_crossed(other, name, end)) { return move }
    if nearest is none { nearest = move }
  }

  nearest
}

// Whether the line from the region's middle to `end` goes through the box.
fn is_crossed(box: Box, name: Name, end: Offset) -> Bool {
  (left, right) = (box.left - name.x, box.right - name.x)
  (top, bottom) = (box.top - name.y, box.bottom - name.y)
  if max(end.x, 0) < left or right < min(end.x, 0) { return false }
  if max(end.y, 0) < top or bottom < min(end.y, 0) { return false }
  sides = [(left, top), (right, top), (left, bottom), (right, bottom)].map(
    ((x, y)) => end.x * y - end.y * x
  )
  sides.any(side => side < 0) and sides.any(side => side > 0)
}

fn fits(box: Box, in_the_way: [Box], sheet: Box) -> Bool {
  sheet.covers(box) and not in_the_way.any(other => other.overlaps(box))
}

// Names are wide, so going sideways counts for half.
fn Offset.cost(self) -> Int { @x * @x + 4 * @y * @y }

fn moves_by_distance() -> List<Offset> {
  var moves = List<Offset>()
  for y in -farthest_move..=farthest_move by line_height / 2 {
    for x in -farthest_move..=farthest_move by sideways_step { moves.push(Offset { x, y }) }
  }

  moves.sorted_by(move => move.cost())
}

// This is `wanted` itself, unless the map is so crowded that no good place was found.
fn first_gap_below(name: Name, wanted: Offset, taken: [Box]) -> Offset {
  claim every other in taken { not other.overlaps(name.box(result)) }

  var offset = wanted
  while taken.first_where(other => other.overlaps(name.box(offset))) is some(above) {
    offset.y = above.bottom + line_height / 2 - name.y
  }

  offset
}
