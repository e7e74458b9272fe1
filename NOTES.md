# Notes

## Open questions
None.

## Rules that must always hold
Rules 1 to 3, 5 and 6 hold for searched fleets, flying fleets and launches alike. All of the rules
hold in turns and in degrees.
1. No fleet that I'm offered ever has two satellites at the same equator crossing together.
2. Satellites are listed on one track only if one retraces the other after the delay that's shown,
   and the tracks that are counted as distinct really are.
3. Every angle and time is an exact fraction. Nothing is rounded.
4. Every searched fleet has the size that I asked for, and keeps to my limits on rates, days and
   planes.
5. The gaps that I'm shown are the real waits between satellites, and on each track they add up to
   one repeat cycle.
6. The timetable has every equator crossing in its period, once each and in order of time.
7. A launch moves no flying satellite and opens no track, and no other such launch of that size into
   its plane is both safe and better.
8. A fleet that I list and read back has the same tracks, gaps and crossings.
9. For the same request and fleet, `--degrees` doesn't change which fleets or launches I'm offered,
   or their order. Without it, every angle is in turns.
10. I'm warned exactly when a new satellite of the chosen launch nearly meets another. The warning
    changes neither the output nor the exit code.
11. No satellite that I give is silently left out.

## Other rules
- Only meetings on the equator count. A northbound and a southbound satellite at one crossing meet.
- A search only tries chains with one step, though other fleets are sometimes more even. It has no
  limit on its time, and shows no sign of progress.
- No plane or track is empty. An upper limit on planes may be above the fleet's size, but a lower
  limit, or `--tracks`, that's above it is refused.
- In a searched fleet, the tracks' numbers of satellites differ by one at most, and so do the
  planes'.
- Among equally even steps, the one with the shortest delay is chosen.
- A search spreads its tracks evenly. If that would let two of them share their equator crossings
  between opposite planes, they're staggered.
- A satellite that's alone on its track has one gap, of a whole cycle.
- A timetable starts at time 0, and stops just short of the day in its heading. Crossings at the same
  time are in order of satellite number.
- At most `--top` rejected fleets are listed, with one for each ratio and number of planes. They're
  printed even when no fleet is left to offer, unless `--list` is given. A chain that comes back to a
  place that it has filled doesn't fit at all, and isn't listed.
- A longer `--max-days` is only suggested if its ratio wouldn't be refused as too large. It's still
  suggested if something else would stop the request, such as too few tracks, a meeting, a `--fleet`
  past the last or a new satellite's number of 2^63.
- With `--flying`, two equal ends of `--rates`, as in `14..14`, count as one value.
- With `--flying` and no `--add`, the fleet is the only one listed, so `--fleet 2` is refused.
- A flying fleet's rate that doesn't repeat in time ends with 1, as a search's does. A bad file is
  refused first.
- A flying fleet in which two satellites meet ends with 1 under `--add` and `--list` too. If several
  pairs meet, the one that's named has the lowest second number, and is given at its first crossing.
- A fleet's file may have a byte order mark, and any bytes but CR and LF in a comment.
- A fleet's file doesn't say which unit it's in, so a list in degrees needs `--degrees` to read back.
- An angle in degrees whose decimal never ends is printed as a fraction in lowest terms. It may be
  read with any number of digits, and is only too fine if it couldn't be written in turns.
- Planes are "1 degree apart" only if it's exactly 1, and otherwise "0.5 degrees apart" and so on.
- If no plane has room for a launch, the room that's given is the most that any one plane has, or
  with `--node`, what that plane has.
- A near miss's warning comes before the report, so it's given even if the report is cut short.
- The exit code is 3 if the report couldn't be written, and 141 if its reader closed the pipe.
