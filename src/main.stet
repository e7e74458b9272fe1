// The command. Only this module reads a fleet's file or prints a report.
import cli
import io
import ./advice
import ./bounds { Count, TooLarge }
import ./fleet { Fleet }
import ./flying
import ./launch
import ./motion { Units }
import ./near_misses
import ./numbered { Numbered }
import ./options { Options }
import ./pattern { Pattern }
import ./ratios { Ratio }
import ./refusals { NoFleet, NotListed, Unreadable }
import ./report { Origin }
import ./request { Request }
import ./roster { Member }
import ./search { Findings, is_candidate }

// Whatever could refuse the request comes before the first line is printed.
fn run(given: Options) {
  if given.flying is some(file) {
    aloft = read_fleet(file.path(), given)
    if given.add is some(count) { run_launch(aloft, count, given) } else { run_check(aloft, given) }
  } else {
    run_search(given.request(), given)
  }
}

fn run_search(wanted: Request, given: Options) {
  // Each kind of refusal only happens when it has to.
  claim if fails NoFleet(_) {
    every pattern: Pattern { not is_candidate(pattern, wanted) }
  }

  claim if fails TooLarge(_) {
    not wanted.rates.are_countable(wanted.max_days) or any search.find(_) returned found {
      not (report.all_fit(found.offered) and report.all_fit(found.rejected))
    }
  }

  claim if fails NotListed(_) {
    any search.find(_) returned found { given.fleet > found.offered.size }
  }

  unit = given.unit()
  Findings { offered, rejected } = search.find(wanted)

  // A table builds each of its fleets, which is slow and may be refused. --list has no need to.
  var tables = List<Text>()
  if not given.list and not rejected.is_empty() { tables.push(report.rejections(rejected, unit)) }
  if offered.is_empty() {
    if not tables.is_empty() { io.with_stdout(add => add(report.preface(tables, unit))) }
    fail why_no_fleet(wanted, rejected)
  }

  chosen = offered.get(given.fleet - 1) else fail NotListed { listed: offered.size }
  if not given.list { tables.insert(0, report.candidates(offered, unit)) }
  show(numbered.from_one(chosen.safe_fleet()), :searched(chosen), tables, given)
}

// Given enough tracks, every ratio has a safe fleet in any number of planes. So if there's a ratio
// but no fleet, the planner asked for too few tracks.
fn why_no_fleet(wanted: Request, rejected: [Pattern]) -> NoFleet {
  if advice.for_search(wanted) is some(advised) { return :no_ratio(advised) }
  if rejected.is_empty() { :too_few_tracks } else { :all_meet }
}

fn run_check(aloft: Numbered, given: Options) {
  if given.fleet > 1 { fail NotListed { listed: 1 } }
  show(aloft, :flying, [], given)
}

fn run_launch(aloft: Numbered, count: Count, given: Options) {
  listed = launch.candidates(aloft.fleet, nodes_to_try(aloft.fleet, given), count, given.top)
  chosen = listed.get(given.fleet - 1) else fail NotListed { listed: listed.size }
  table = report.launches(listed, count, given.unit())
  grown = aloft.grown_to(chosen.fleet)
  if near_misses.find(grown.fleet, aloft.numbers.size) is some(miss) {
    Log.line("onetrack: {report.warning(grown, miss)}")
  }

  show(grown, :flying, [table], given)
}

// A launch goes into the plane that --node gives, or else into one that's in use.
fn nodes_to_try(fleet: Fleet, given: Options) -> List<Units> {
  angle = given.new_node() else return flying.planes(fleet)
  [flying.in_units(fleet.motion, angle)]
}

// Prints the chosen fleet as a list, or else in full after the tables that it was chosen from.
fn show(shown: Numbered, origin: Origin, tables: [Text], given: Options) {
  unit = given.unit()
  io.with_stdout(add => {
    if given.list { return report.write_list(shown, unit, add) }
    add("{report.preface(tables, unit)}\n{report.details(given.fleet, shown, origin, unit)}\n")
    report.write_timetable(shown, origin, given.whole_cycle, unit, add)
  })
}

fn read_fleet(file: Path, given: Options) -> Numbered {
  contents = io.read(file) catch cause { fail Unreadable { cause } }
  members = roster.parse(contents.utf8_lossy(), given.unit())
  flying.fleet_of(only_ratio(given, members), members, given.new_node())
}

// A flying fleet's one rate has the same limits as a search's range.
fn only_ratio(given: Options, members: [Member]) -> Ratio {
  Options { rates, max_days, .. } = given
  if not rates.are_countable(max_days) { fail TooLarge {} }
  if advice.for_flying(rates, max_days, members, given.new_node()) is some(advised) {
    fail NoFleet.no_ratio(advised)
  }

  Ratio { orbits: rates.low.numerator, days: rates.low.denominator }
}

fn main() -> u8 {
  given = options.read() catch e { return cli.report(e) }
  refusal = refusals.of(given.unit(), () => run(given)) else return 0
  io.report(refusal.exit_code, "onetrack: {refusal.message}")
}
