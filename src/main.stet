// The command. Only this module reads arguments or files, or prints.
import cli
import io
import system
import ./advice
import ./flying
import ./launch
import ./motion { Units }
import ./near_misses { NearMiss }
import ./numbered { Numbered }
import ./options { Options }
import ./pattern { Pattern }
import ./ratios { Ratio }
import ./refusals { NoFleet, NotListed, Unreadable }
import ./report
import ./request { Request, TooLarge }
import ./roster { Member }
import ./search { Findings, is_candidate }

// Whatever could refuse the request comes before the first line is printed.
fn run(given: Options) {
  if given.flying is some(file) {
    run_flying(file.path(), given)
  } else {
    run_search(given.request(), given)
  }
}

fn run_search(wanted: Request, given: Options) {
  // Each kind of refusal only happens when it has to.
  claim if fails NoFleet(_) {
    every pattern: Pattern { not is_candidate(pattern, wanted) }
  }

  claim if fails TooLarge(_) {
    not wanted.rates.are_countable(wanted.max_days) or any search.find(_) returned found {
      not (report.all_fit(found.offered) and report.all_fit(found.rejected))
    }
  }

  claim if fails NotListed(_) {
    any search.find(_) returned found { given.fleet > found.offered.size }
  }

  unit = given.unit()
  Findings { offered, rejected } = search.find(wanted)
  rejections = if given.list or rejected.is_empty() {
    ""
  } else {
    "\n{report.rejections(rejected, unit)}"
  }

  if offered.is_empty() {
    if not rejections.is_empty() {
      io.with_stdout(add => add("{report.units(unit)}{rejections}"))
    }

    fail why_no_fleet(wanted, rejected)
  }

  chosen = offered.get(given.fleet - 1) else fail NotListed { listed: offered.size }
  candidates = if given.list { "" } else { report.candidates(offered, unit) }
  shown = numbered.from_one(chosen.safe_fleet())
  if given.list {
    return io.with_stdout(add => report.write_list(shown, unit, add))
  }

  io.with_stdout(add => {
    add("{report.units(unit)}\n{candidates}{rejections}\n")
    add("{report.details(given.fleet, chosen, shown, unit)}\n")
    report.write_timetable(shown, given.whole_cycle, report.roomy_widths(shown), unit, add)
  })
}

// Given enough tracks, every ratio has a safe fleet in any number of planes. So if there's a ratio
// but no fleet, the planner asked for too few tracks.
fn why_no_fleet(wanted: Request, rejected: [Pattern]) -> NoFleet {
  if advice.for_search(wanted) is some(advised) { return :no_ratio(advised) }
  if rejected.is_empty() { :too_few_tracks } else { :all_meet }
}

fn run_flying(file: Path, given: Options) {
  contents = io.read(file) catch cause { fail Unreadable { cause } }
  members = roster.parse(contents.utf8_lossy(), given.unit())
  new_node = given.new_node()
  aloft = flying.fleet_of(only_ratio(given, members), members, new_node)
  count = given.add else {
    if given.fleet > 1 { fail NotListed { listed: 1 } }
    return print_flying(aloft, "", given)
  }

  nodes: List<Units> = if new_node is some(angle) {
    [flying.in_units(aloft.fleet.motion, angle)]
  } else {
    flying.planes(aloft.fleet)
  }

  listed = launch.candidates(aloft.fleet, nodes, count, given.top)
  chosen = listed.get(given.fleet - 1) else fail NotListed { listed: listed.size }
  candidates = report.launches(listed, count, given.unit())
  grown = aloft.grown_to(chosen.fleet)
  if near_misses.find(grown.fleet, members.size) is some(NearMiss { first, second }) {
    (lower, higher) = (grown.numbers[first], grown.numbers[second])
    Log.line("onetrack: warning: satellites {lower} and {higher} nearly meet")
  }

  print_flying(grown, "{candidates}\n", given)
}

fn print_flying(shown: Numbered, candidates: Str, given: Options) {
  unit = given.unit()
  if given.list {
    return io.with_stdout(add => report.write_list(shown, unit, add))
  }

  widths = report.exact_widths(shown, given.whole_cycle)
  io.with_stdout(add => {
    add("{report.units(unit)}\n{candidates}{report.flying_details(given.fleet, shown, unit)}\n")
    report.write_timetable(shown, given.whole_cycle, widths, unit, add)
  })
}

// A flying fleet's one rate has the same limits as a search's range.
fn only_ratio(given: Options, members: [Member]) -> Ratio {
  Options { rates, max_days, .. } = given
  if not rates.are_countable(max_days) { fail TooLarge {} }
  if advice.for_flying(rates, max_days, members, given.new_node()) is some(advised) {
    fail NoFleet.no_ratio(advised)
  }

  Ratio { orbits: rates.low.numerator, days: rates.low.denominator }
}

fn read_options() -> Options {
  given = cli.read<Options>("onetrack", reject_repeats: true)

  // `reject_repeats` lets flags through. Each has one spelling, and no value can look like one.
  var seen = Set<Text>()
  for word in Env.args() {
    if not word.starts_with("--") { continue }
    if seen.has(word) {
      fail cli.invalid("onetrack", "{system.unquoted_line(word)} was given twice")
    }

    seen.add(word)
  }

  given
}

fn main() -> u8 {
  given = read_options() catch e { return cli.report(e) }
  refusal = refusals.of(given.unit(), () => run(given)) else return 0
  io.report(refusal.exit_code, "onetrack: {refusal.message}")
}
