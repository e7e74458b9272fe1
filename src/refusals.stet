// Gives each refusal its exit code and its words. Those of a bad command line are in options.stet.
import io
import system
import ./advice { Advice }
import ./angles { AngleUnit }
import ./bounds { TooLarge }
import ./flying { Unsafe }
import ./launch { NoRoom }
import ./roster { BadLine, NoSatellites, Problem }

pub type NoFleet = no_ratio(Advice) | too_few_tracks | all_meet
pub data NotListed { listed: Size }
pub data Unreadable { cause: io.Error }

pub data Refusal { exit_code: u8, message: LogLine }

// Runs the request, and returns none if it was carried out.
pub fn of(
  unit: AngleUnit,
  run: fn() fails NoFleet | Unsafe | NoRoom | Unreadable | BadLine | NoSatellites | NotListed | TooLarge | io.Error,
) -> Refusal? {
  run() catch failure {
    return match failure {
      NoFleet(e) => Refusal(1, why_no_fleet(e))
      Unsafe(e) => Refusal(1, why_unsafe(e, unit))
      NoRoom(e) => Refusal(1, "one launch has room for at most {e.room}")
      Unreadable(e) => Refusal(2, "the fleet can't be read: {e.cause}")
      BadLine(e) => Refusal(2, "line {e.line}: {why_bad(e.problem, unit)}")
      NoSatellites(_) => Refusal(2, "the fleet's file has no satellite")
      NotListed(e) => Refusal(2, "--fleet is past the last fleet, which is {e.listed}")
      TooLarge(_) => Refusal(2, "these numbers are too large to work with exactly")
      io.Error(e) => Refusal(3, "the output is incomplete: {e}")
    }
  }

  none
}

fn Refusal.new(exit_code: u8, take message: LogLine) -> Refusal { Refusal { exit_code, message } }

fn why_no_fleet(reason: NoFleet) -> LogLine {
  system.unquoted_line(match reason {
    :no_ratio(given) => why_no_ratio(given)
    :too_few_tracks =>
      "the satellites don't fit on so few tracks. Allow more tracks, planes or days"
    :all_meet =>
      "every fleet on so few tracks has two satellites that meet. Allow more tracks, planes or days"
  })
}

pub fn why_no_ratio(given: Advice) -> Text {
  limit = given.max_days.with_noun("day")
  remedy = if given.advised_days is some(days) {
    "needs --max-days {days}"
  } else {
    "is too large to work with exactly. Widen --rates, or give a fraction such as 43/3"
  }

  "none of those rates repeats within {limit}. The simplest is {given.simplest}, which {remedy}"
}

fn why_unsafe(meeting: Unsafe, unit: AngleUnit) -> LogLine {
  Unsafe { first, second, day, longitude } = meeting
  place = unit.format(longitude)
  system.unquoted_line(
    "satellites {first} and {second} meet on the equator on day {day}, at longitude {place}"
  )
}

fn why_bad(problem: Problem, unit: AngleUnit) -> LogLine {
  system.unquoted_line(match problem {
    :not_three_words => "expected a satellite's number, node and phase"
    :bad_number => "the satellite's number must be whole and above 0, with up to 18 digits"
    :bad_node => "the node must be {unit.form()}"
    :bad_phase => "the phase must be {unit.form()}"
    :repeated_number => "an earlier line has the same satellite's number"
  })
}
