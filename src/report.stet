// Writes out fleets. Track counts, delays and gaps are measured on the fleet itself.
import unicode
import ./angles { AngleUnit }
import ./bounds { Count }
import ./crossings { Crossing }
import ./fleet { Fleet }
import ./flying
import ./fraction { Fraction, Natural }
import ./gaps
import ./launch { Launch }
import ./motion { Motion, Satellite, Units }
import ./near_misses { NearMiss }
import ./numbered { Numbered }
import ./pattern { Pattern }
import ./timetable

// Where a fleet came from. One that has had a launch is flying too.
pub type Origin = searched(Pattern) | flying

// Returns the line that gives the units, and then the tables.
pub fn preface(tables: [Text], unit: AngleUnit) -> Text {
  "Angles are in {unit.name}, with longitudes to the east. Times are in days.\n"
    + tables.map(table => "\n{table}").join("")
}

pub spec fn all_fit(patterns: [Pattern]) -> Bool {
  every pattern in patterns { pattern.fits_in_64_bits() }
}

pub fn candidates(patterns: [Pattern], unit: AngleUnit) -> Text {
  proved require every pattern in patterns { pattern.keeps_apart() }
  claim succeeds == all_fit(patterns)

  var rows: List<List<Text>> = [
    [
      "fleet", "orbits/days", "planes", "tracks", "node step", "phase step", "shortest gap",
      "longest gap", "evenness",
    ],
  ]
  for index, pattern in patterns {
    fleet = pattern.safe_fleet()
    motion = fleet.motion
    offsets = pattern.offsets(motion)
    extremes = gaps.extremes_in(fleet)
    rows.push([
      "{index + 1}",
      "{pattern.ratio}",
      "{pattern.planes}",
      "{fleet.tracks.size}",
      unit.format(motion.in_turns(offsets.node)),
      unit.format(motion.in_turns(offsets.phase)),
      "{motion.in_days(extremes.shortest)}",
      "{motion.in_days(extremes.longest)}",
      "{extremes.evenness()}",
    ])
  }

  "Candidate fleets, best first\n" + unicode.format_table(rows, [])
}

pub fn launches(listed: [Launch], added: Count, unit: AngleUnit) -> Text {
  var rows: List<List<Text>> = [
    ["fleet", "node", "shortest gap", "longest gap", "evenness", "new phases"],
  ]
  for index, one in listed {
    motion = one.fleet.motion
    extremes = gaps.extremes_in(one.fleet)
    new_satellites = one.fleet.satellites.last_items(added)
    rows.push([
      "{index + 1}",
      unit.format(motion.in_turns(one.node)),
      "{motion.in_days(extremes.shortest)}",
      "{motion.in_days(extremes.longest)}",
      "{extremes.evenness()}",
      new_satellites.map(new => unit.format(motion.in_turns(new.phase))).join(", "),
    ])
  }

  "Candidate launches, best first\n" + unicode.format_table(rows, [])
}

// Lists the rejected fleets, each with a crossing at which two of its satellites meet.
pub fn rejections(patterns: [Pattern], unit: AngleUnit) -> Text {
  proved require every pattern in patterns { not pattern.keeps_apart() }
  claim succeeds == all_fit(patterns)

  var rows: List<List<Text>> = [
    [
      "orbits/days", "planes", "tracks", "node step", "phase step", "satellites", "time",
      "longitude",
    ],
  ]
  for pattern in patterns {
    motion = pattern.motion()
    offsets = pattern.offsets(motion)
    meeting = pattern.meeting()
    rows.push([
      "{pattern.ratio}",
      "{pattern.planes}",
      "{pattern.tracks}",
      unit.format(motion.in_turns(offsets.node)),
      unit.format(motion.in_turns(offsets.phase)),
      "{meeting.first + 1} and {meeting.second + 1}",
      "{motion.in_days(meeting.time)}",
      unit.format(motion.in_turns(meeting.longitude)),
    ])
  }

  "Rejected fleets, in which two satellites meet on the equator\n" + unicode.format_table(rows, [])
}

pub fn warning(shown: Numbered, miss: NearMiss) -> LogLine {
  "warning: satellites {shown.numbers[miss.first]} and {shown.numbers[miss.second]} nearly meet"
}

// Describes the fleet that has this number in the list.
pub fn details(number: Int, shown: Numbered, origin: Origin, unit: AngleUnit) -> Text {
  match origin {
    :searched(pattern) => searched_details(number, pattern, shown, unit)
    :flying => flying_details(number, shown, unit)
  }
}

// The planes are evenly spaced, and the evenness is already in the table of candidates.
fn searched_details(number: Int, pattern: Pattern, shown: Numbered, unit: AngleUnit) -> Text {
  planes = if pattern.planes == 1 {
    "1 plane"
  } else {
    "{pattern.planes.with_commas()} planes {unit.with_noun(Fraction(1, pattern.planes))} apart"
  }

  heading(number, shown.fleet, planes)
    + satellite_table(shown, unit, satellite => pattern.plane_of(shown.fleet.motion, satellite))
}

// The planes may be anywhere.
fn flying_details(number: Int, shown: Numbered, unit: AngleUnit) -> Text {
  nodes = flying.planes(shown.fleet)
  heading(number, shown.fleet, nodes.size.with_noun("plane"))
    + "Evenness: {gaps.extremes_in(shown.fleet).evenness()}\n"
    + satellite_table(
      shown,
      unit,
      satellite => nodes.partition_point(node => node < satellite.node),
    )
}

fn heading(number: Int, fleet: Fleet, planes: Str) -> Text {
  satellites = fleet.satellites.size.with_noun("satellite")
  tracks = fleet.tracks.size.with_noun("track")
  orbits = fleet.motion.ratio.orbits.with_noun("orbit")
  days = fleet.motion.ratio.days.with_noun("day")
  "Fleet {number}: {satellites} on {tracks}, in {planes}, making {orbits} in {days}\n"
    + "Gaps: {gap_counts(fleet)}\n"
}

// Lists each track's satellites in the order that they pass. `plane_of` counts from 0.
fn satellite_table(shown: Numbered, unit: AngleUnit, plane_of: fn(Satellite) -> Natural) -> Text {
  Numbered { fleet, numbers } = shown
  motion = fleet.motion
  var rows: List<List<Text>> = [
    ["track", "satellite", "plane", "node", "phase", "delay", "gap to next"],
  ]
  for track_index, track in fleet.tracks {
    waits = gaps.on_track(fleet, track_index)
    for place, follower in track.followers {
      satellite = fleet.satellites[follower.index]
      rows.push([
        "{track_index + 1}",
        "{numbers[follower.index]}",
        "{plane_of(satellite) + 1}",
        unit.format(motion.in_turns(satellite.node)),
        unit.format(motion.in_turns(satellite.phase)),
        "{motion.in_days(follower.delay)}",
        "{motion.in_days(waits[place])}",
      ])
    }
  }

  unicode.format_table(rows, [])
}

fn gap_counts(fleet: Fleet) -> Text {
  var counts = Map<Units, Int>()
  for gap in gaps.in_fleet(fleet) { counts.increment(gap) }
  counts
    .map((gap, count) => "{count.with_commas()} of length {fleet.motion.in_days(gap)}")
    .join(", ")
}

// Passes on the fleet in its file's form.
pub fn write_list<E>(shown: Numbered, unit: AngleUnit, add: fn([u8]) fails E) fails E {
  for index in 0..shown.numbers.size { add(shown.member(index).line(unit)) }
}

// Passes on the timetable a line at a time, since a whole cycle may be too long to hold.
pub fn write_timetable<E>(
  shown: Numbered,
  origin: Origin,
  whole_cycle: Bool,
  unit: AngleUnit,
  add: fn([u8]) fails E,
) fails E {
  Numbered { fleet, numbers } = shown
  motion = fleet.motion
  widths = Widths(shown, time_width(fleet, origin, whole_cycle))
  period = if whole_cycle { "whole cycle" } else { "first orbit" }
  end = timetable.end(motion, whole_cycle)
  add("Equator crossings in the {period}, until day {motion.in_days(end)}\n")

  add(timetable_line(widths, "time", "satellite", "track", "heading", "longitude"))
  track_of = fleet.track_indexes()
  timetable.for_each(fleet, whole_cycle, entry => {
    Crossing { time, longitude, heading } = entry.crossing
    add(
      timetable_line(
        widths,
        "{motion.in_days(time)}",
        "{numbers[entry.index]}",
        "{track_of[entry.index] + 1}",
        heading.name,
        unit.format(motion.in_turns(longitude)),
      )
    )
  })
}

// The widths of the timetable's columns, each of which fits its heading and its longest cell.
data Widths { time: Size, satellite: Size, track: Size }

// The two origins lay out their times differently, and each keeps its layout, since planners may
// compare reports or cut them by column.
fn time_width(fleet: Fleet, origin: Origin, whole_cycle: Bool) -> Size {
  match origin {
    :searched(_) => roomy_time_width(fleet.motion)
    :flying => exact_time_width(fleet, whole_cycle)
  }
}

// No time is longer than a cycle's ticks over a day's. This may leave room to spare, but it doesn't
// need the timetable to be worked out twice.
fn roomy_time_width(motion: Motion) -> Size { "{motion.turn}/{motion.day}".size }

// This goes through the timetable first. A flying fleet's ticks are fine enough for all of its
// angles together, so the roomy width can be far more than any one time needs.
fn exact_time_width(fleet: Fleet, whole_cycle: Bool) -> Size {
  var longest: Size = 0
  timetable.for_each(fleet, whole_cycle, entry => {
    longest = max(longest, "{fleet.motion.in_days(entry.crossing.time)}".size)
  })

  longest
}

fn Widths.new(shown: Numbered, longest_time: Size) -> Widths {
  Widths {
    time: max("time".size, longest_time),
    satellite: max("satellite".size, "{shown.highest_number()}".size),
    track: max("track".size, "{shown.fleet.tracks.size}".size),
  }
}

fn timetable_line(
  widths: Widths,
  time: Str,
  satellite: Str,
  track: Str,
  heading: Str,
  longitude: Str,
) -> Text {
  cells = [
    time.pad_end(widths.time),
    satellite.pad_end(widths.satellite),
    track.pad_end(widths.track),
    heading.pad_end("heading".size),
  ]
  "{cells.join("  ")}  {longitude}\n"
}
