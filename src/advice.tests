import random
import server/scenarios { CommandResult, run_command }
import ./main { fly, with_tool }
import ./refusals
import ./request { PlaneLimits }
import ./search { Findings }

// Nearly a billion orbits in a short cycle reach the limit on size, and are quick to search.
fn draw_fast_rate(edit draw: random.Rng) -> (Int, Int) {
  days = 11 + draw.below(30)
  (1_000_000_000 / days * days - 1 - days * draw.below(1000), days)
}

fn is_advised(outcome: CommandResult, days: Int) -> Bool {
  expect (outcome.exit_code, outcome.stdout) == (1, "")
  is_given = outcome.stderr.ends_with("which needs --max-days {days}\n")
  expect is_given or outcome.stderr.contains("is too large to work with exactly. Widen --rates")
  is_given
}

// A fleet may have too many satellites to build, so this only asks whether its units fit.
fn is_accepted(wanted: Request) -> Bool {
  Findings { offered, rejected } = search.find(wanted)
  for pattern in offered + rejected {
    _ = pattern.motion() catch TooLarge(_) { return false }
  }

  true
}

test "a search is advised the cycle of the simplest ratio in its range" with scenarios {
  with_tool(() => {
    expect run_command("-r 14.56..14.565 -n 2 -p 1") == CommandResult {
      exit_code: 1,
      stderr: "onetrack: none of those rates repeats within 10 days. The simplest is 233/16, which needs --max-days 16\n",
    }
  })
}

test "a launch is advised a --max-days" with scenarios {
  with_tool(() => {
    expect fly("39084 0 0\n49260 0 1/2\n", "--rates 233/16 --add 1") == CommandResult {
      exit_code: 1,
      stderr: "onetrack: none of those rates repeats within 10 days. The simplest is 233/16, which needs --max-days 16\n",
    }
  })
}

test "a flying fleet's rate has to repeat in time, as a search's does" with scenarios {
  with_tool(() => {
    for rate in ["233/16", "14.3333333333", "9000000000000000000"] {
      expect fly("1 0 0", "-r {rate}") == run_command("-r {rate} -n 1 -p 1")
    }

    expect fly("1 0 0", "-r 233/16 -d 16").exit_code == 0
  })
}

test "a --max-days that would be refused isn't suggested" with scenarios {
  with_tool(() => {
    expect run_command("-r 14.3333333333 -n 3 -p 3") == CommandResult {
      exit_code: 1,
      stderr: "onetrack: none of those rates repeats within 10 days. The simplest is 143333333333/10000000000, which is too large to work with exactly. Widen --rates, or give a fraction such as 43/3\n",
    }
  })
}

test "a --max-days at which the fleet would be too large isn't suggested" with scenarios {
  with_tool(() => {
    too_large =
      "which is too large to work with exactly. Widen --rates, or give a fraction such as 43/3\n"
    refusal = "onetrack: none of those rates repeats within 10 days. The simplest is"
    expect run_command("-r 14.57109562 -n 24 -p 24")
      == CommandResult { exit_code: 1, stderr: "{refusal} 728554781/50000000, {too_large}" }
    expect fly("1 247.4627 325.0288\n2 10.5 130.536\n", "-r 15.501034 --degrees")
      == CommandResult { exit_code: 1, stderr: "{refusal} 7750517/500000, {too_large}" }
    expect run_command("-r 0.999999999 -n 1 -p 1").stderr.ends_with(too_large)
    expect run_command("-r 233/16 -n 4 -p 4")
      == CommandResult { exit_code: 1, stderr: "{refusal} 233/16, which needs --max-days 16\n" }
  })
}

test "one satellite is advised a longer cycle just when that keeps to the limits" (seed: u64) {
  var draw = random.new(seed)
  scale = 10.pow(2 + draw.below(12))
  rate = Fraction(10 * draw.below(2 * scale) + 1, scale)
  rates = Rates { low: rate, high: rate }
  wanted = Request { rates, satellites: 1, planes: PlaneLimits { low: 1, high: 1 }, tracks: none }

  suggestion = refusals.why_no_ratio(try for_search(wanted)).cut_text("--max-days ").1
  if Count.of(rate.denominator) is some(days)
      and rates.are_countable(days)
      and rate.numerator * days <= 1 << 59 {
    expect suggestion == "{days}"

    // The search tries every cycle, so it's only asked about the shorter ones.
    if days <= 10_000 { expect is_accepted(Request { ..wanted, max_days: days }) }
  } else {
    expect suggestion is none
  }
}

test "a flying fleet is advised a --max-days just when it would be accepted" with scenarios {
  var draw = random.new(each(0..60))
  (orbits, days) = draw_fast_rate(edit draw)
  file = "1 0 0\n2 1/{2 + draw.below(1000)} 1/{2 + draw.below(100_000)}\n"
  launch = if draw.below(2) == 0 { "" } else { "--add 1 --node 1/{2 + draw.below(20)}" }
  arguments = "-r {orbits}/{days} --list {launch}"
  with_tool(() => {
    followed = fly(file, "{arguments} -d {days}")
    expect is_advised(fly(file, arguments), days) == (followed.exit_code != 2)
  })
}

test "a search is advised a --max-days only if it would be accepted" with scenarios {
  var draw = random.new(each(0..200))
  (orbits, days) = draw_fast_rate(edit draw)
  satellites = 100_000_000 + draw.below(900_000_000)
  low = 1 + draw.below(8)
  high = low + draw.below(2) * draw.below(4)
  enough_tracks: Count = satellites.ceil_div(days * low / 2 - draw.below(3))
  tracks = if draw.below(3) == 0 { some(enough_tracks) } else { none }
  arguments = "-r {orbits}/{days} -n {satellites} -p {low}..{high}"
    + (tracks.map(count => " -t {count}") else "")
  with_tool(() => {
    rate = Fraction(orbits, days)
    followed = Request {
      rates: Rates { low: rate, high: rate },
      satellites,
      planes: PlaneLimits { low, high },
      max_days: days,
      tracks,
    }

    if is_advised(run_command(arguments), days) {
      expect is_accepted(followed)
    } else {
      // With one number of planes, no search is needed to tell.
      expect low < high or not is_accepted(followed)
    }
  })
}
