# Notes

## Open questions
The brief leaves these open. Each says what the program does for now.
- **What are "limits on orbital planes"?** The least and the most planes to use. Planes are always
  evenly spaced around the equator, and are filled as equally as the fleet's size allows.
- **What is a "simple" ratio?** One whose track repeats within `--max-days`, which is 10 unless given.
- **How is evenness measured?** As the shortest wait between one satellite and the next on the same
  track, divided by the longest such wait in the fleet.
- **Which comes first, few tracks or even gaps?** Few tracks. `--tracks` asks for more.
- **Which fleets have to be searched?** Only chains with one step, dealt to their sets of planes in
  turn. Other fleets in the same planes are sometimes more even, but need another kind of search.
  Each of these could have an evenness of 1/2:
  - `-r 15 -n 7 -p 6` gets 1/5. Its chains could be dealt with both shorter ones in one set.
  - `-r 14 -n 5 -p 4` gets 1/3. Each of its tracks could have a step of its own.
  - `-r 29/2 -n 4 -p 3` gets 1/3. Its one track could have satellites that aren't a chain.
- **How large a search has to be quick?** There's no limit on its time, and no sign of progress.
  README.md says which requests are slow.
- **Do meetings away from the equator count?** No. They depend on the inclination, which the planner
  doesn't give. A northbound and a southbound satellite at one equator crossing do count.

## Rules that must always hold
1. No fleet that I'm offered ever has two satellites at the same equator crossing together.
2. Satellites are listed on one track only if one retraces the other after the delay that's shown,
   and the tracks that are counted as distinct really are.
3. Every angle and time is an exact fraction. Nothing is rounded.
4. Every fleet has the size that I asked for, and keeps to my limits on rates, days and planes.
5. The gaps that I'm shown are the real waits between satellites, and on each track they add up to
   one repeat cycle.
6. The timetable has every equator crossing in its period, once each and in order of time.

## Other rules
- No plane or track is empty. An upper limit on planes may be above the fleet's size, but a lower
  limit, or `--tracks`, that's above it is refused.
- The tracks' numbers of satellites differ by one at most, and so do the planes'.
- Among equally even steps, the one with the shortest delay is chosen.
- Tracks are spread evenly. If that would let two of them share their equator crossings between
  opposite planes, they're staggered.
- A satellite that's alone on its track has one gap, of a whole cycle.
- A timetable starts at time 0, and stops just short of the day in its heading. Crossings at the same
  time are in order of satellite number.
- At most `--top` rejected fleets are listed, with one for each ratio and number of planes. They're
  printed even when no fleet is left to offer. A chain that comes back to a place that it has filled
  doesn't fit at all, and isn't listed.
- If no rate repeats in time, a longer `--max-days` is only suggested if the search would accept it.
- The exit code is 3 if the report couldn't be written, and 141 if its reader closed the pipe.
