// The command line.
import cli
import ./request { Count, PlaneLimits, Rates, Request }

// Spaces a fleet of satellites so that they retrace shared ground tracks.
pub data Options {
  rates: Rates,  // orbits a day, as in 14..15, 14.2..14.6 or 43/3
  satellites: Count,  // the size of the fleet
  planes: PlaneLimits,  // how many orbital planes to use, as in 2..6 or 4
  max_days: Count = 10,  // the longest repeat cycle to try
  tracks: Count?,  // use this many ground tracks, and not the fewest possible
  top: Count = 10,  // how many fleets to list
  fleet: Count = 1,  // which of the listed fleets to show in full
  whole_cycle: Bool = false,  // give the timetable for a whole repeat cycle, and not just one orbit
  list: Bool = false,  // print only the chosen fleet, as each satellite's number, node and phase
}
  where rates.low.numerator > 0, "--rates has to be above 0",
    not rates.high.is_below(rates.low), "--rates has to give its lower end first",
    planes.low <= planes.high, "--planes has to give its lower end first",
    planes.low <= satellites, "--planes asks for more planes than there are satellites",
    (tracks else 1) <= satellites, "--tracks asks for more tracks than there are satellites"

pub Options is cli.Cli {
  rates as "-r --rates LOW..HIGH",
  satellites as "-n --satellites N",
  planes as "-p --planes LOW..HIGH",
  max_days as "-d --max-days DAYS",
  tracks as "-t --tracks N",
  fleet as "-f --fleet N"
}

pub fn Options.request(self) -> Request {
  Request {
    rates: @rates,
    satellites: @satellites,
    planes: @planes,
    max_days: @max_days,
    tracks: @tracks,
    top: @top,
  }
}
