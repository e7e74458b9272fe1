// The command. Only this module reads arguments or prints.
import cli
import io
import ./request { Request }
import ./search

fn run(wanted: Request) {
  for pattern in search.best_patterns(wanted) {
    Console.print("{pattern.ratio} planes={pattern.planes} tracks={pattern.tracks}")
  }
}

fn main() -> u8 {
  wanted = cli.read<Request>("onetrack") catch e { return cli.report(e) }
  run(wanted) catch _ {
    return io.report(2, "onetrack: these numbers are too large to work with exactly")
  }

  0
}
