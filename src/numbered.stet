// A fleet with the numbers by which the planner knows its satellites.
import ./bounds { TooLarge }
import ./fleet { Fleet }
import ./fraction { Natural, Positive }
import ./motion { Motion, Satellite }
import ./roster { Member }

// The satellites are in order of number.
pub data Numbered { fleet: Fleet, numbers: List<Positive> }
  where numbers.size == fleet.satellites.size

pub fn from_one(take fleet: Fleet) -> Numbered {
  numbers: List<Positive> = List.filled_by(fleet.satellites.size, index => index + 1)
  Numbered { fleet, numbers }
}

pub fn Numbered.highest_number(self) -> Natural { @numbers.last() else 0 }

// The fleet has the same satellites and then some more, which are numbered on from the highest.
pub fn Numbered.grown_to(self, take fleet: Fleet) -> Numbered {
  require fleet.satellites.size >= @numbers.size
  claim if succeeds {
    result.fleet == old fleet and @numbers.is_prefix_of(result.numbers)
  }

  claim if succeeds {
    every at in @numbers.size..result.numbers.size {
      result.numbers[at] == if at == 0 { 1 } else { result.numbers[at - 1] + 1 }
    }
  }

  highest = @highest_number()
  added = fleet.satellites.size - @numbers.size
  if highest > Int.max_value() - added { fail TooLarge {} }
  new_numbers: List<Positive> = List.filled_by(added, index => highest + index + 1)
  Numbered { fleet, numbers: @numbers + new_numbers }
}

pub fn Numbered.member(self, index: Size) -> Member {
  require index < @numbers.size
  claim result.number == @numbers[index] and is_at(@fleet.motion, @fleet.satellites[index], result)

  satellite = @fleet.satellites[index]
  Member {
    number: @numbers[index],
    node: @fleet.motion.in_turns(satellite.node),
    phase: @fleet.motion.in_turns(satellite.phase),
  }
}

// The satellite has exactly the member's angles.
pub spec fn is_at(motion: Motion, satellite: Satellite, member: Member) -> Bool {
  member.node.equals(satellite.node, motion.turn)
    and member.phase.equals(satellite.phase, motion.turn)
}
