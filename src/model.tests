// A slow, plain model of a fleet of chains. It's written from README.md and NOTES.md, and calls
// none of the program's code.

// Lists the slots of each track's satellites. A chain starts where the last one in its set of
// planes stopped, and the sets take turns.
pub fn chains(days: Int, planes: Int, satellites: Int, tracks: Int, step: Int) -> List<List<Int>> {
  var next = List.filled_by(step.gcd(planes), set => set)
  var all = List<List<Int>>()
  for track in 0..tracks {
    var chain = List<Int>()
    for _ in track..satellites by tracks {
      chain.push(next[track % next.size] % (days * planes))
      next[track % next.size] += step
    }

    all.push(chain)
  }

  all
}

// No plane is empty, and no two differ by more than one satellite.
pub fn are_level(chains: [List<Int>], planes: Int) -> Bool {
  var loads = List.filled(planes, 0)
  for chain in chains {
    for slot in chain { loads[slot % planes] += 1 }
  }

  loads.sort()
  loads[0] > 0 and loads[planes - 1] - loads[0] <= 1
}

// Returns the longest gap over the shortest, or none if two satellites of a chain share a slot.
pub fn spread(chains: [List<Int>], slots: Int) -> F64? {
  var shortest = slots, longest = 0
  for chain in chains {
    taken = chain.sorted()
    for at, slot in taken {
      gap = (taken.get(at + 1) else taken[0] + slots) - slot
      shortest = min(shortest, gap)
      longest = max(longest, gap)
    }
  }

  if shortest == 0 { none } else { F64(longest) / F64(shortest) }
}
