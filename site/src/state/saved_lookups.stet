// Keeps each map's lookups in the browser. They're spread over two slots, which no other file needs
// to know, so that what has been saved there still opens.
import json { Json }
import storage
import ../learn/lookups { Lookups }

// The ids of the maps whose latest question she has looked up.
data LookedUp is Json { ids: List<Text> = [] }

data Subject is Json { map_id: Text, region: Text }
data Interruptions is Json { waiting: Set<Subject> = Set(), looked_up: Set<Subject> = Set() }

live looked_up = storage.slot("looked-up", LookedUp {})
live interruptions = storage.slot("interruptions", Interruptions {})

pub fn load(map_id: Str) -> Lookups {
  Lookups {
    is_latest_seen: @looked_up.value.ids.has(map_id),
    interrupted: regions_in(@interruptions.value.waiting, map_id),
    seen: regions_in(@interruptions.value.looked_up, map_id),
  }
}

// A slot is written only if its part has changed.
pub fn save(map_id: Text, lookups: Lookups) {
  before = load(map_id)
  if lookups.interrupted != before.interrupted or lookups.seen != before.seen {
    @interruptions.change(it => {
      update(edit it.waiting, map_id, before.interrupted, lookups.interrupted)
      update(edit it.looked_up, map_id, before.seen, lookups.seen)
    })
  }

  if lookups.is_latest_seen != before.is_latest_seen {
    @looked_up.change(it => {
      it.ids.retain(other => other != map_id)
      if lookups.is_latest_seen { it.ids.push(map_id) }
    })
  }
}

fn regions_in(subjects: Set<Subject>, map_id: Str) -> Set<Text> {
  claim every region: Text {
    result.has(region) == subjects.has(Subject { map_id, region })
  }

  Set.of(subjects.keys().filter(it => it.map_id == map_id).map(it => it.region))
}

// One map's regions have changed from `before` to `after`.
fn update(edit subjects: Set<Subject>, map_id: Str, before: Set<Text>, after: Set<Text>) {
  // Other maps keep theirs, and so does another tab that has just added one.
  claim every subject: Subject {
    (is_ours, region) = (subject.map_id == map_id, subject.region)
    subjects.has(subject)
      == ((is_ours and after.has(region))
        or (old subjects.has(subject) and not (is_ours and before.has(region))))
  }

  subjects.retain(it => not (it.map_id == map_id and before.has(it.region)))
  subjects.add_all(Set.of(after.keys().map(region => Subject { map_id, region })))
}
