// The command. Only this module reads arguments or prints.
import cli
import io
import system
import ./numbered
import ./options { Options }
import ./pattern { Pattern }
import ./report
import ./request { Request, TooLarge }
import ./search { Findings, is_candidate }

data NoFleet { reason: Text }
data NotListed { listed: Size }

// Whatever could refuse the request comes before the first line is printed.
fn run(wanted: Request, given: Options) {
  // Each kind of refusal only happens when it has to.
  claim if fails NoFleet(_) {
    every pattern: Pattern { not is_candidate(pattern, wanted) }
  }

  claim if fails TooLarge(_) {
    not wanted.rates.are_countable(wanted.max_days) or any search.find(_) returned found {
      not (report.all_fit(found.offered) and report.all_fit(found.rejected))
    }
  }

  claim if fails NotListed(_) {
    any search.find(_) returned found { given.fleet > found.offered.size }
  }

  Findings { offered, rejected } = search.find(wanted)
  rejections = if given.list or rejected.is_empty() {
    ""
  } else {
    "\n{report.rejections(rejected)}"
  }

  if offered.is_empty() {
    if not rejections.is_empty() { io.with_stdout(add => add("{report.units}{rejections}")) }
    fail NoFleet { reason: report.why_no_fleet(wanted, rejected) }
  }

  chosen = offered.get(given.fleet - 1) else fail NotListed { listed: offered.size }
  if given.list {
    shown = numbered.from_one(report.safe_fleet(chosen))
    return io.with_stdout(add => report.write_list(shown, add))
  }

  candidates = report.candidates(offered)
  fleet = report.safe_fleet(chosen)
  io.with_stdout(add => {
    add("{report.units}\n{candidates}{rejections}\n")
    add("{report.details(given.fleet, chosen, fleet)}\n")
    report.write_timetable(fleet, given.whole_cycle, add)
  })
}

fn main() -> u8 {
  given = cli.read<Options>("onetrack") catch e { return cli.report(e) }
  run(given.request(), given) catch failure {
    return match failure {
      NoFleet(e) => io.report(1, "onetrack: {system.unquoted_line(e.reason)}")
      NotListed(e) => io.report(2, "onetrack: --fleet is past the last fleet, which is {e.listed}")
      TooLarge(_) => io.report(2, "onetrack: these numbers are too large to work with exactly")
      io.Error(e) => io.report(3, "onetrack: the output is incomplete: {e}")
    }
  }

  0
}
