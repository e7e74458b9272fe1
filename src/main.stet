// The command. Only this module reads arguments or prints.
import cli
import io
import ./ratios
import ./request { Request }

fn run(wanted: Request) {
  for days in 1..=wanted.max_days {
    for ratio in ratios.with_cycle(wanted.rates, days) { Console.print("{ratio}") }
  }
}

fn main() -> u8 {
  wanted = cli.read<Request>("onetrack") catch e { return cli.report(e) }
  run(wanted) catch _ {
    return io.report(2, "onetrack: these numbers are too large to work with exactly")
  }

  0
}
