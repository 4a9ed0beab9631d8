// The session with the map that's open.
import ../learn/session { Session }
import ../map/atlas { Atlas }
import ./library

pub var current: Session? = none

task follow_open_map {
  restart on library.open_id, library.open_map

  @current = none
  if library.open_map is some(map) { begin(Frozen.of(Atlas(map.regions))) }
}

fn begin(atlas: Frozen<Atlas>) {
  @current = Session(atlas, library.open_progress, Random.below(1 << 32))
}
