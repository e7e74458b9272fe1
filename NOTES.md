# Notes

## Rules that must always hold
They hold in turns and in degrees. Unless one says otherwise, it holds for searched fleets, flying
fleets and launches alike.
1. No fleet that I'm offered ever has two satellites at the same equator crossing together, even if
   one is northbound and the other southbound.
2. Satellites are listed on one track only if one retraces the other after the delay that's shown,
   and the tracks that are counted as distinct really are.
3. Every angle and time is an exact fraction. Nothing is rounded.
4. Every searched fleet has the size that I asked for, and keeps to my limits on rates, days and
   planes.
5. The gaps that I'm shown are the real waits between satellites, and on each track they add up to
   one repeat cycle.
6. The timetable has every equator crossing from time 0 until just short of the day in its heading,
   once each and in order of time.
7. A launch moves no flying satellite and opens no track, and no other such launch of that size into
   its plane is both safe and better.
8. No satellite that I give is silently left out, and a fleet that I list and read back has the same
   tracks, gaps and crossings.
9. For the same request and fleet, `--degrees` doesn't change which fleets or launches I'm offered,
   or their order.
10. I'm warned exactly when a new satellite of the chosen launch nearly meets another. The warning
    comes before the report, so it's given even if that's cut short, and it changes neither the
    output nor the exit code.

## Other rules
### Searches
- An upper limit on planes may be above the fleet's size, but a lower limit, or `--tracks`, that's
  above it is refused.
- Among equally even steps, the one with the shortest delay is chosen.
- A search spreads its tracks evenly. If that would let two of them share their equator crossings
  between opposite planes, they're staggered.
- At most `--top` rejected fleets are listed. They're printed even when no fleet is left to offer,
  unless `--list` is given. A chain that comes back to a place that it has filled doesn't fit at
  all, and isn't listed.

### Flying fleets and launches
- A fleet's file may have a byte order mark, and any bytes but CR and LF in a comment.
- Two equal ends of `--rates`, as in `14..14`, count as one rate. If it doesn't repeat in time, the
  exit code is 1, as a search's is, but a bad file is refused first.
- Without `--add`, the fleet is the only one listed, so `--fleet 2` is refused.
- A fleet in which two satellites meet ends with 1 under `--add` and `--list` too. If several pairs
  meet, the one that's named has the lowest second number, and is given at its first crossing.
- If no plane has room for a launch, the room that's given is the most that any one plane has, or
  with `--node`, what that plane has.

### Reports and refusals
- A `--max-days` whose ratio isn't too large is advised even if something else would then stop the
  request, such as too few tracks, a meeting, a `--fleet` past the last or a new satellite's number
  of 2^63.
- Planes are "1 degree apart" only if it's exactly 1, and otherwise "0.5 degrees apart" and so on.
- The exit code is 3 if the report couldn't be written, and 141 if its reader closed the pipe.
