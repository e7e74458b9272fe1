// The command line.
import cli
import ./angles { Angle, AngleUnit }
import ./bounds { Count }
import ./request { PlaneLimits, Rates, Request }

// Spaces a fleet of satellites so that they retrace shared ground tracks, or checks one that flies.
pub data Options {
  rates: Rates,          // orbits a day, as in 14..15, 14.2..14.6 or 43/3
  satellites: Count?,    // the size of the fleet, which a search needs
  planes: PlaneLimits?,  // how many orbital planes to use, as in 2..6 or 4, which a search needs
  max_days: Count = 10,  // the longest repeat cycle to try
  tracks: Count?,        // use this many ground tracks, and not the fewest possible
  flying: cli.File?,     // don't search, but read each satellite's number, node and phase
  add: Count?,           // plan one launch of this many more satellites for the flying fleet
  angles: AngleOptions,
  top: Count = 10,            // how many fleets to list
  fleet: Count = 1,           // which of the listed fleets to show in full
  whole_cycle: Bool = false,  // give the timetable for a whole repeat cycle, and not just one orbit
  list: Bool = false,         // print only the chosen fleet, in the form that --flying reads
}
  where flying is not none or satellites is not none, "--satellites is needed",
    flying is not none or planes is not none, "--planes is needed",
    flying is none or satellites is none, "--satellites can't be given with --flying",
    flying is none or planes is none, "--planes can't be given with --flying",
    flying is none or tracks is none, "--tracks can't be given with --flying",
    flying is none or rates.low == rates.high, "--rates has to be one value with --flying",
    add is none or flying is not none, "--add needs --flying",
    angles.node is none or add is not none, "--node needs --add",
    rates.low.numerator > 0, "--rates has to be above 0",
    not rates.high.is_below(rates.low), "--rates has to give its lower end first",
    (planes?.low else 1) <= (planes?.high else 1), "--planes has to give its lower end first",
    (planes?.low else 1) <= (satellites else 1),
    "--planes asks for more planes than there are satellites",
    (tracks else 1) <= (satellites else 1),
    "--tracks asks for more tracks than there are satellites"

pub Options is cli.Cli {
  rates as "-r --rates LOW..HIGH",
  satellites as "-n --satellites N",
  planes as "-p --planes LOW..HIGH",
  max_days as "-d --max-days DAYS",
  tracks as "-t --tracks N",
  flying as "--flying FILE",
  add as "--add N",
  fleet as "-f --fleet N"
}

pub fn Options.request(self) -> Request {
  require @flying is none

  Request {
    rates: @rates,
    satellites: @satellites else never,
    planes: @planes else never,
    max_days: @max_days,
    tracks: @tracks,
    top: @top,
  }
}

// --node is kept as text, since --degrees may come after it.
data AngleOptions {
  node: Text?,  // launch into this plane, which may be new, and not the best of those in use
  degrees: Bool = false,  // read and print every angle in degrees, and not in turns
}
  where degrees or is_none_or_angle(node, :turns),
    "--node must be from 0 to under 1 turn, such as 0.25 or 1/3, with up to 18 digits in a number",
    not degrees or is_none_or_angle(node, :degrees),
    "--node must be from 0 to under 360 degrees, such as 22.5, and not too fine to work with exactly"

AngleOptions is cli.Cli { node as "--node ANGLE" }

fn is_none_or_angle(given: Text?, unit: AngleUnit) -> Bool {
  given is not some(text) or unit.parse(text) is not none
}

pub fn Options.unit(self) -> AngleUnit {
  if @angles.degrees { :degrees } else { :turns }
}

pub fn Options.new_node(self) -> Angle? {
  claim if @angles.node is some(text) {
    result is some(angle) and @unit().spells(text, angle)
  } else {
    result is none
  }

  @unit().parse(try @angles.node)
}
