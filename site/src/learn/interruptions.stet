// The questions that were open when she changed what she drills. One comes up again if she changes
// back, so it's still open, and can still be looked up.
import json { Json }

// A question is known by its map's id and its region's name.
pub data Subject is Json { map_id: Text, region: Text }

pub type Interruptions { waiting: Set<Subject> = Set(), looked_up: Set<Subject> = Set() }
pub Interruptions is Json

pub fn Interruptions.new() -> Interruptions { Interruptions {} }

pub fn Interruptions.is_looked_up(self, subject: Subject) -> Bool { @looked_up.has(subject) }

pub fn Interruptions.add(edit self, subject: Subject, was_looked_up: Bool) {
  claim @waiting.has(subject)
  claim every other: Subject {
    @is_looked_up(other) == (old @is_looked_up(other) or (other == subject and was_looked_up))
  }

  @waiting.add(subject)
  if was_looked_up { @looked_up.add(subject) }
}

// She has seen these regions with their names.
pub fn Interruptions.look_up(edit self, map_id: Str, names: [Text]) {
  claim @waiting == old @waiting
  claim every subject: Subject {
    is_seen = @waiting.has(subject) and subject.map_id == map_id and names.has(subject.region)
    @is_looked_up(subject) == (old @is_looked_up(subject) or is_seen)
  }

  @looked_up.add_all(
    @waiting.filter(subject => subject.map_id == map_id and names.has(subject.region))
  )
}

// She has answered a question about the region, or has met it afresh.
pub fn Interruptions.settle(edit self, subject: Subject) {
  claim every other: Subject {
    @is_looked_up(other) == (old @is_looked_up(other) and other != subject)
      and @waiting.has(other) == (old @waiting.has(other) and other != subject)
  }

  @waiting.swap_remove(subject)
  @looked_up.swap_remove(subject)
}
