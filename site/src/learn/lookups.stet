// Which questions about one map she has looked up. Those are practice, since an answer that she has
// just seen isn't recalled.

// Regions are known by their names. A question that's interrupted by a change in what she drills
// comes up again if she changes back, so it's still open, and she can still look it up.
pub data Lookups {
  // She has looked up the latest question, and hasn't answered it.
  is_latest_seen: Bool = false,
  interrupted: Set<Text> = Set(),
  // Those of the interrupted that she has looked up.
  seen: Set<Text> = Set(),
}

// `began` is a new session, as after a reload, and `moved_on` is a step within one. `looked_at` has
// the names that she can see. `settled` is a region that she has answered about, or has met.
pub type Event = began | moved_on | looked_at(List<Text>) | interrupted(Text) | settled(Text)

// Whether the open question, which is about `asked`, becomes practice with this event.
fn Lookups.spoils(self, asked: Str, event: Event) -> Bool {
  match event {
    :looked_at(names) => names.has(asked)
    // A new session would ask the latest question again.
    :began => @is_latest_seen or @seen.has(asked)
    :moved_on => @seen.has(asked)
    :interrupted(_) | :settled(_) => false
  }
}

// `asked` is the region of the open question, if there is one. Returns whether that becomes
// practice.
pub fn Lookups.note(edit self, event: Event, asked: Text?) -> Bool {
  claim every region: Text {
    @interrupted.has(region)
      == (event == :interrupted(region)
        or (old @interrupted.has(region) and event != :settled(region)))
  }

  // An interrupted question is looked up if she saw its name before she left it, or has since. It
  // stays so until it's settled.
  claim every region: Text {
    was_seen = event == :interrupted(region) and old @is_latest_seen
    is_seen = event is :looked_at(names) and names.has(region) and old @interrupted.has(region)
    @seen.has(region)
      == (was_seen or is_seen or (old @seen.has(region) and event != :settled(region)))
  }

  // A look at the answer makes a question practice, and so does asking one that she has looked up.
  claim if asked is some(region) and event is :looked_at(names) { result == names.has(region) }
  claim if asked is some(region) and event is :began | :moved_on {
    result == (old @seen.has(region) or (event == :began and old @is_latest_seen))
  }

  claim if asked is none or event is :interrupted(_) | :settled(_) { not result }
  claim @is_latest_seen == (result or (old @is_latest_seen and event is not :settled(_)))

  is_spoiled = asked is some(region) and @spoils(region, event)
  if is_spoiled { @is_latest_seen = true }
  match event {
    :began | :moved_on => {}
    :looked_at(names) => @seen.add_all(@interrupted.filter(region => names.has(region)))
    :interrupted(region) => {
      @interrupted.add(region)
      if @is_latest_seen { @seen.add(region) }
    }
    :settled(region) => {
      @is_latest_seen = false
      @interrupted.swap_remove(region)
      @seen.swap_remove(region)
    }
  }

  is_spoiled
}
