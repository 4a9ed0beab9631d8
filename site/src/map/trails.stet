// Follows one outline along another, whichever way their edges point. Rounding turns a line of tiny
// edges into stairs, and none of those need be parallel to the other side.
part of borders

// An outline is tried at each corner, and at least this often in between.
const pace = 2.0

// A trail is measured in strides this long, since stairs are longer than the line that they follow.
const stride = 8.0

// A point of their outline that's within the slack of ours, and the point of ours that it faces.
data Contact { point: Point, facing: Point, is_at_corner: Bool }

fn is_within_slack(point: Point, edge: Edge) -> Bool {
  edge.closest_to(point).distance(point) <= F64(slack)
}

spec fn is_near_both(point: Point, ours: [Edge], theirs: [Edge]) -> Bool {
  (any edge in ours { is_within_slack(point, edge) })
    and any edge in theirs { is_within_slack(point, edge) }
}

pub spec fn has_ends_near_both(stretch: Edge, ours: [Edge], theirs: [Edge]) -> Bool {
  is_near_both(stretch.from, ours, theirs) and is_near_both(stretch.to, ours, theirs)
}

// The stretches where two outlines stay close. It's empty unless they do so for long enough, with
// no break and no third region between them.
pub fn trailed_border(ours: [Edge], theirs: [Edge], pair: PairOnMap) -> List<Edge> {
  claim every stretch in result { has_ends_near_both(stretch, ours, theirs) }
  claim result.is_empty() or is_more_than_corners(result)

  our_part = edges_near(ours, Bounds.of_edges(theirs), slack)
  their_part = edges_near(theirs, Bounds.of_edges(our_part), slack)
  onward = border_along(contacts(our_part, their_part), pair)
  if onward.is_empty() { border_along(contacts(their_part, our_part), pair) } else { onward }
}

// They're in the order of our outline.
fn contacts(ours: [Edge], theirs: [Edge]) -> List<Contact> {
  claim every contact in result { is_near_both(contact.point, ours, theirs) }

  var found = List<Contact>()
  for run in runs_of(ours) {
    nearby = edges_near(theirs, run.bounds, slack)
    for edge in run.edges { found.append(contacts_along(edge, nearby)) }
  }

  found
}

fn contacts_along(our_edge: Edge, theirs: [Edge]) -> List<Contact> {
  claim every contact in result {
    is_within_slack(contact.point, our_edge)
      and any edge in theirs { is_within_slack(contact.point, edge) }
  }

  nearby = edges_near(theirs, our_edge.bounds(), slack)
  if nearby.is_empty() { return [] }
  steps = (our_edge.length() / pace).ceil().to_int_clamped(low: 1)
  points = List.filled_by(steps + 1, step => our_edge.at(F64(step) / F64(steps)))
  points.filter_map(point => contact_at(point, our_edge, nearby))
}

fn contact_at(facing: Point, our_edge: Edge, theirs: [Edge]) -> Contact? {
  claim if result is some(contact) {
    is_within_slack(contact.point, our_edge)
      and any edge in theirs { is_within_slack(contact.point, edge) }
  }

  nearby = edges_near(theirs, facing.as_edge().bounds(), slack)
  their_edge = try nearby.min_by(edge => edge.closest_to(facing).distance(facing))
  point = their_edge.closest_to(facing)
  if point.distance(facing) > F64(slack) { return none }
  if not (is_within_slack(point, our_edge) and is_within_slack(point, their_edge)) { return none }
  is_at_corner = [our_edge.from, our_edge.to].has(facing)
    or [their_edge.from, their_edge.to].any(corner => corner.distance(point) <= pace)
  Contact { point, facing, is_at_corner }
}

spec fn is_between_contacts(stretch: Edge, found: [Contact]) -> Bool {
  (any contact in found { contact.point == stretch.from })
    and any contact in found { contact.point == stretch.to }
}

fn border_along(found: [Contact], pair: PairOnMap) -> List<Edge> {
  claim every stretch in result { is_between_contacts(stretch, found) }
  claim result.is_empty() or is_more_than_corners(result)

  stretches = trails(found).flat_map(trail => strides_along(trail))
  if length(stretches.map(stretch => stretch.edge)) < shortest_inexact_border { return [] }
  close = pair.unparted(stretches)
  var start = 0
  for end in 1..=close.size {
    if end < close.size and close[end - 1].to == close[end].from { continue }
    if goes_on_for(close[start..end], shortest_inexact_border, widest_break) { return close }

    start = end
  }

  []
}

// Splits the contacts wherever they jump.
fn trails(found: [Contact]) -> List<List<Contact>> {
  claim every trail in result {
    every contact in trail { found.has(contact) }
  }

  var all = List<List<Contact>>(), trail = List<Contact>()
  for index, contact in found {
    trail.push(contact)
    if found.get(index + 1) is some(next) and contact.leads_to(next) { continue }

    // A ring may begin partway along a trail.
    match all.find_where(earlier => contact.leads_to(earlier[0])) {
      some(rest) => all[rest] = trail + copy all[rest]
      none => all.push(trail)
    }

    trail = []
  }

  all
}

fn Contact.leads_to(self, next: Contact) -> Bool { @point.distance(next.point) <= F64(slack) }

fn strides_along(trail: [Contact]) -> List<Stretch> {
  claim every stretch in result { is_between_contacts(stretch.edge, trail) }

  // Two straight sides that touch and then draw apart are a wedge, and have only met at its tip. So
  // if the outlines touch, the trail goes from its first corner to its last.
  do_outlines_meet = trail.any(contact => contact.point.distance(contact.facing) <= rounding)
  first = trail.find_where(contact => contact.is_at_corner or not do_outlines_meet) else return []
  last =
    trail.find_last_where(contact => contact.is_at_corner or not do_outlines_meet) else return []
  var stretches = List<Stretch>(), from = first
  for to in first + 1..=last {
    edge = Edge { from: trail[from].point, to: trail[to].point }
    if edge.from == edge.to or (edge.length() < stride and to < last) { continue }
    gap = [from, to].flat_map(end => gap_between(trail[end].facing, trail[end].point))
    stretches.push(Stretch { edge, is_exact: false, gap })
    from = to
  }

  stretches
}
