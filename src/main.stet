// The command. Only this module reads arguments or prints.
import cli
import io
import ./report
import ./request { Request, TooLarge }
import ./search

data NoFleet {}
data NotListed { listed: Size }

// Nothing is printed until the request is known to have an answer.
fn run(wanted: Request) {
  patterns = search.best_patterns(wanted)
  if patterns.is_empty() { fail NoFleet {} }
  chosen = patterns.get(wanted.fleet - 1) else fail NotListed { listed: patterns.size }
  candidates = report.candidates(patterns)
  fleet = report.safe_fleet(chosen)
  io.with_stdout(add => {
    add("{report.units}\n{candidates}\n")
    add("{report.details(wanted.fleet, chosen, fleet)}\n")
    report.write_timetable(fleet, wanted.whole_cycle, add)
  })
}

fn main() -> u8 {
  wanted = cli.read<Request>("onetrack") catch e { return cli.report(e) }
  run(wanted) catch failure {
    return match failure {
      NoFleet(_) => io.report(1, "onetrack: no fleet fits these limits")
      NotListed(e) => io.report(2, "onetrack: --fleet is past the last fleet, which is {e.listed}")
      TooLarge(_) => io.report(2, "onetrack: these numbers are too large to work with exactly")
      io.Error(e) => io.report(3, "onetrack: the output is incomplete: {e}")
    }
  }

  0
}
