// Plans one launch, whose satellites all share a plane.
import ./crossings { Meeting }
import ./fleet { Fleet }
import ./fraction { Natural }
import ./gaps
import ./motion { Satellite, Units }
import ./openings { is_on_ticks, trailing }
import ./request { Count }
import ./splits

// The fleet has the flying satellites and then the new ones. Its gaps are longest first.
pub data Launch { node: Units, fleet: Fleet, gaps: List<Units> }

// The most satellites that one launch has room for.
pub data NoRoom { room: Natural }

// Returns the best launch into each of these planes that has room, best first.
pub fn candidates(flying: Fleet, nodes: [Units], count: Count, top: Count) -> List<Launch> {
  var listed = List<Launch>(), most_room: Natural = 0
  for node in nodes {
    launch = into_plane(flying, node, count) catch full {
      most_room = max(most_room, full.room)
      continue
    }

    listed.insert(listed.partition_point(other => other.beats(launch)), launch)
    listed.truncate(top)
  }

  if listed.is_empty() { fail NoRoom { room: most_room } }
  listed
}

fn Launch.beats(self, other: Launch) -> Bool {
  if @gaps == other.gaps { @node < other.node } else { @gaps < other.gaps }
}

// The new satellites are in order of track and then delay.
fn into_plane(flying: Fleet, node: Units, count: Count) -> Launch {
  require is_on_ticks(flying, node)

  open = openings.in_plane(flying, node)
  all_stops = open.map(opening => opening.stops)
  room = splits.room(all_stops)
  if room < count { fail NoRoom { room } }

  var satellites: List<Satellite> = flying.satellites
  for at, picks in splits.best_picks(all_stops, count) {
    for delay in picks {
      satellites.push(trailing(flying.motion, open[at].ahead, delay))
    }
  }

  fleet = Fleet(flying.motion, satellites) catch Meeting(_) { panic("a free slot has a meeting") }
  Launch { node, fleet, gaps: gaps.in_fleet(fleet).reversed() }
}
