// The command line.
import cli
import system
import ./angles { Angle, AngleUnit }
import ./bounds { Count }
import ./request { PlaneLimits, Rates, Request }

// Spaces a fleet of satellites so that they retrace shared ground tracks, or checks one that flies.
pub data Options {
  rates: Rates,          // orbits a day, as in 14..15, 14.2..14.6 or 43/3
  satellites: Count?,    // the size of the fleet, which a search needs
  planes: PlaneLimits?,  // how many orbital planes to use, as in 2..6 or 4, which a search needs
  max_days: Count = 10,  // the longest repeat cycle to try
  tracks: Count?,        // use this many ground tracks, and not the fewest possible
  flying: cli.File?,     // don't search, but read each satellite's number, node and phase
  add: Count?,           // plan one launch of this many more satellites for the flying fleet
  angles: AngleOptions,
  top: Count = 10,            // how many fleets to list
  fleet: Count = 1,           // which of the listed fleets to show in full
  whole_cycle: Bool = false,  // give the timetable for a whole repeat cycle, and not just one orbit
  list: Bool = false,         // print only the chosen fleet, in the form that --flying reads
}
  where flying is not none or satellites is not none, "--satellites is needed",
    flying is not none or planes is not none, "--planes is needed",
    flying is none or satellites is none, "--satellites can't be given with --flying",
    flying is none or planes is none, "--planes can't be given with --flying",
    flying is none or tracks is none, "--tracks can't be given with --flying",
    flying is none or rates.low == rates.high, "--rates has to be one value with --flying",
    add is none or flying is not none, "--add needs --flying",
    angles.node is none or add is not none, "--node needs --add",
    rates.low.numerator > 0, "--rates has to be above 0",
    not rates.high.is_below(rates.low), "--rates has to give its lower end first",
    (planes?.low else 1) <= (planes?.high else 1), "--planes has to give its lower end first",
    (planes?.low else 1) <= (satellites else 1),
    "--planes asks for more planes than there are satellites",
    (tracks else 1) <= (satellites else 1),
    "--tracks asks for more tracks than there are satellites"

pub Options is cli.Cli {
  rates as "-r --rates LOW..HIGH",
  satellites as "-n --satellites N",
  planes as "-p --planes LOW..HIGH",
  max_days as "-d --max-days DAYS",
  tracks as "-t --tracks N",
  flying as "--flying FILE",
  add as "--add N",
  fleet as "-f --fleet N"
}

pub fn read() -> Options {
  given = cli.read<Options>("onetrack", reject_repeats: true) catch e {
    node_unit = AngleUnit.from_name("{e}") else fail e
    fail cli.invalid("onetrack", "--node must be {system.unquoted_line(node_unit.form())}")
  }

  // `reject_repeats` lets flags through. Each has one spelling, and no value can look like one.
  var seen = Set<Text>()
  for word in Env.args() {
    if not word.starts_with("--") { continue }
    if seen.has(word) {
      fail cli.invalid("onetrack", "{system.unquoted_line(word)} was given twice")
    }

    seen.add(word)
  }

  given
}

pub fn Options.request(self) -> Request {
  require @flying is none

  Request {
    rates: @rates,
    satellites: @satellites else never,
    planes: @planes else never,
    max_days: @max_days,
    tracks: @tracks,
    top: @top,
  }
}

// These two are a record of their own so that a bad --node is refused in its turn, as any other bad
// value is. A rule on Options would only be checked after all of its fields. --node is kept as
// text, since its unit depends on --degrees.
data AngleOptions {
  node: Text?,  // launch into this plane, which may be new, and not the best of those in use
  degrees: Bool = false,  // read and print every angle in degrees, and not in turns
}
  // A rule's message can't be built from parts, so these just name the unit for `read` to word it.
  where degrees or is_none_or_angle(node, :turns), "turns",
    not degrees or is_none_or_angle(node, :degrees), "degrees"

AngleOptions is cli.Cli { node as "--node ANGLE" }

fn is_none_or_angle(given: Text?, unit: AngleUnit) -> Bool {
  given is not some(text) or unit.parse(text) is not none
}

pub fn Options.unit(self) -> AngleUnit {
  if @angles.degrees { :degrees } else { :turns }
}

pub fn Options.new_node(self) -> Angle? {
  claim if @angles.node is some(text) {
    result is some(angle) and @unit().spells(text, angle)
  } else {
    result is none
  }

  @unit().parse(try @angles.node)
}
