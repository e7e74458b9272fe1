# Satellites on One Track

`onetrack` is a command for people who plan fleets of satellites. It spaces a fleet so that its
satellites pass over the same ground one after another, and reports exactly how evenly they do so.
It can also check a fleet that's already flying, and plan its next launch. Before you rely on an
answer, read [its limits](#limits) and [what's proved](#whats-proved-and-whats-tested).

## The words that it uses
Orbits are circles with one **rate**, in orbits a day, and one inclination. A day is one turn of the
Earth under them. Angles are exact fractions of a turn, and times are exact fractions of a day.

- A satellite's **node** is the longitude at which its orbit rises through the equator at time 0.
  Satellites with the same node are in the same **plane**.
- Its **phase** is how far round its orbit it has flown past that point at time 0.
- Its **track** is the path that it draws over the ground. At a rate, or **ratio**, of 29/2, it
  makes 29 orbits in 2 days, and then its track repeats. Those 2 days are a **cycle**.
- Two satellites share a track if one retraces the other after a fixed wait. A satellite's **delay**
  is how long after its track's first satellite it passes the same places.
- A **gap** is the wait from one satellite to the next on the same track.
- A fleet's **evenness** is its shortest gap divided by its longest, so 1 is perfect.
- Two satellites **meet** if they reach the same crossing of the equator together, and a fleet is
  **safe** if none do.

## Searching for a fleet
Build the program in the project's folder, where all of these examples are run. Then give it a range
of rates, the size of the fleet and the least and most planes to use:

    stet build -o out/onetrack
    out/onetrack --rates 14..15 --satellites 6 --planes 2..3 --max-days 3 --top 3

```
Angles are in turns, with longitudes to the east. Times are in days.

Candidate fleets, best first
fleet  orbits/days  planes  tracks  node step  phase step  shortest gap  longest gap  evenness
1      29/2         3       1       1/3        1/6         1/3           1/3          1
2      44/3         2       1       1/2        2/3         1/2           1/2          1
3      43/3         3       1       2/3        4/9         1/3           2/3          1/2

Rejected fleets, in which two satellites meet on the equator
orbits/days  planes  tracks  node step  phase step  satellites  time  longitude
43/3         2       1       1/2        5/6         1 and 4     0     0

Fleet 1: 6 satellites on 1 track, in 3 planes 1/3 turn apart, making 29 orbits in 2 days
Gaps: 6 of length 1/3
track  satellite  plane  node  phase  delay  gap to next
1      1          1      0     0      0      1/3
1      2          2      1/3   1/6    1/3    1/3
1      3          3      2/3   1/3    2/3    1/3
1      4          1      0     1/2    1      1/3
1      5          2      1/3   2/3    4/3    1/3
1      6          3      2/3   5/6    5/3    1/3

Equator crossings in the first orbit, until day 2/29
time     satellite  track  heading  longitude
0        1          1      north    0
0        4          1      south    1/2
1/87     3          1      south    9/58
1/87     6          1      north    19/29
2/87     2          1      south    47/58
2/87     5          1      north    9/29
1/29     1          1      south    27/58
1/29     4          1      north    28/29
4/87     3          1      north    18/29
4/87     6          1      south    7/58
5/87     2          1      north    8/29
5/87     5          1      south    45/58
```

The report lists the best fleets, and then shows the first in full, with its timetable of crossings.
Candidates are ranked by fewest tracks, then evenness, then the shortest cycle, the fewest planes
and the slowest rate. A **rejected** fleet would have been listed, but two of its satellites meet.

A search's planes are evenly spaced. The satellites of a track form a chain, in which each is one
**node step** and one **phase step** from the one numbered before it. With R orbits in D days, two
satellites share a track exactly when their differences satisfy
`R × node + D × phase ≡ 0 (mod 1 turn)`. For each rate and number of planes, the candidate has the
fewest tracks, and the most even of the steps that solve that congruence and fill the planes
equally. If a step skips planes, the planes fall into sets, and the chains are dealt to those in
turn, longest first.

## Checking a flying fleet
Write the fleet in a file, and give that with its one rate:

```sh
cat > fleet.txt <<END
# number, node, phase
1  0    0
4  0    0.5
2  1/3  1/6
6  2/3  5/6
END
out/onetrack --flying fleet.txt --rates 29/2
```

That shows the fleet and its timetable. The satellites keep their numbers. A track's first satellite
is its lowest-numbered, and tracks are numbered in that order. Planes are numbered eastward from
longitude 0, and may be anywhere.

The file has a line for each satellite, in any order, with its number, node and phase. Those
are separated by spaces or tabs. An angle is a whole number, a decimal or a fraction, from 0 to
under 1 turn. Blank lines, and anything from `#` on, are skipped. LF, CR LF and a bare CR each end
one line, and its comment, even when they're mixed.

## Planning a launch
Say how many satellites to add to that fleet:

    out/onetrack --flying fleet.txt --rates 29/2 --add 1

The report lists the best launch into each plane that has room, as below, and then shows the fleet
with the chosen launch.

```
Candidate launches, best first
fleet  node  shortest gap  longest gap  evenness  new phases
1      1/3   1/3           2/3          1/2       2/3
2      2/3   1/3           2/3          1/2       1/3
```

A launch's satellites share a node, and each goes on a track that the fleet already has, where it
meets no other. To compare two launches, list each fleet's gaps from longest to shortest. The better
has the shorter gap where the lists first differ. New satellites are numbered on from the highest
number flying, in order of track and then delay. A tie goes to the lower node, and then to the
launch whose new satellites come earlier in that order.

Two satellites **nearly meet** if their nodes differ by under 0.1 degree (1/3600 turn) and their
phases do too, each measured the short way round, or if that's so once half a turn is added to both
the node and the phase of one. Exactly 0.1 degree doesn't count. If a new satellite of the chosen
launch nearly meets any other, one line goes to standard error, and nothing else changes. Of
several pairs, it names the one with the lowest second number, and then the lowest first. Flying
pairs get no warning.

```sh
printf '1 0 0\n2 0 0.5001\n' > near.txt
out/onetrack --flying near.txt --rates 29/2 --add 1 --list
```

```
onetrack: warning: satellites 2 and 3 nearly meet
1 0 0
2 0 5001/10000
3 0 1/2
```

## Degrees
With `--degrees`, every angle in a fleet's file, in `--node` and in the output is in degrees, and
nothing else changes. An angle is still a whole number, a decimal or a fraction, but from 0 to under
360, so `0.5` is half a degree. It's printed as a decimal with no trailing zeros, such as `120` or
`22.5`. If the decimal would never end, it's printed as a fraction and not rounded, so a seventh of
a turn is `360/7`. A list in degrees reads back with `--degrees`, however long its numbers are.

## Options and exit codes
| Option | Meaning |
|-|-|
| `-r`, `--rates LOW..HIGH` | Orbits a day, as whole numbers, decimals or fractions. Both ends count, and one value will do |
| `-n`, `--satellites N` | The size of the fleet |
| `-p`, `--planes LOW..HIGH` | The least and the most planes, or one number |
| `-d`, `--max-days DAYS` | The longest repeat cycle to try (10 by default) |
| `-t`, `--tracks N` | Use exactly this many tracks, and not the fewest possible |
| `--top N` | How many fleets to list (10 by default) |
| `-f`, `--fleet N` | Which listed fleet to show in full (1 by default) |
| `--whole-cycle` | Give the timetable for a whole repeat cycle, and not just one orbit |
| `--flying FILE` | Read a fleet in place of searching. It takes one rate, and no `-n`, `-p` or `-t` |
| `--add N` | Plan one launch of N more satellites for that fleet |
| `--node ANGLE` | Launch into this plane, which may be new, and not the best of those in use |
| `--list` | Print only the chosen fleet, in the form that `--flying` reads |
| `--degrees` | Read and print every angle in degrees, and not in turns |

The program exits with 0 if it has a fleet to show, and with 2 for a bad request or file. It exits
with 1 and the reason if no fleet fits, if two flying satellites meet, or if there's no room for the
launch. An option that's given twice, in either spelling, makes a bad request.

## Limits
### What it can miss
- **Only meetings on the equator count.** Meetings anywhere else aren't looked for, and nor are near
  misses in a search.
- **A search only tries one kind of fleet.** Fleets that aren't chains with one step, whose chains
  are dealt another way, or whose planes are unevenly spaced, aren't searched, and some of those are
  more even. If the tracks don't divide the fleet equally, such chains never have an evenness above
  1/2.
- **Plan from the angles that you intend, and not from measured ones.** Any error puts a satellite
  on a track of its own, so a launch may be offered a place that's all but taken, and an error of
  0.1 degree or more can escape the warning.
- **Satellites that are each alone on a track have an evenness of 1,** however close together they
  are, since each has one gap of a whole cycle. Measured or rounded angles can make any fleet look
  like that, so check the number of tracks too.
- **A file doesn't record its unit.** One in turns is accepted under `--degrees`, as a different
  fleet, and that can hide a meeting. Read a file in the unit that it was written in.
- **A file that's cut short in a number can't be detected.** If `2 180 180` is cut to `2 180 18`,
  that's read as a satellite in another place.

### How large the numbers can be
A request is refused, and never rounded, if it needs more than 64-bit arithmetic: if a count, or the
whole orbits that the highest rate makes in `--max-days`, is over a billion, or if a listed or
rejected fleet's orbits × days × planes × tracks is over 2^59. For a flying fleet, that last limit
is on orbits × days × the least number that makes each node × 2 × orbits and each phase × 2 × days
whole, with `--node` among the nodes. A satellite's number, old or new, has to be under 2^63. Those
limits are in turns, with or without `--degrees`. An angle in degrees is refused as too fine if, as
a fraction of a turn in lowest terms, its denominator isn't under 2^63.

If no rate repeats in time, the simplest ratio's `--max-days` is only advised if it keeps within
these limits. Otherwise that ratio is called too large, with exit code 1. Only a search could tell
which fleets it would list, so its advice is withheld if orbits × days × the most planes allowed ×
the most tracks that any allowed number of planes needs, or `--tracks`, is over 2^59.

### Time and memory
A million satellites in 100 to 1,000 planes take about 4 s and 450 MB, and that grows with the
fleet. The search only visits the slowest few ratios of each cycle, however wide the range of rates.
But it may try half of planes × days steps for each cycle and number of planes. It can usually skip
most of those, and is slow when it can't. It has no time limit, and shows no sign of progress.

| Request | Time |
|-|-|
| `-r 14..16 -n 359 -p 267..359 -d 100 -t 99` | 14 s |
| `-r 11.2..11.3 -n 16365 -p 1..16365` | over 100 s |

Keeping the list in order takes time that grows with the square of its length, so listing 100,000
fleets with `--top` takes about 10 s.

Checking a million flying satellites takes about 2 s and 450 MB, in turns or in degrees. A plane
has a slot for a new satellite on each track for each day of the cycle. For each plane, a launch
glances at every gap, and then weighs the slots of about as many gaps as it has satellites. So the
time for each plane grows with the fleet, the cycle and the square of the launch's size. Each launch
that's listed also takes about as much time and memory as checking the fleet.

| Launch | Flying | Cycle | Time | Memory |
|-|-|-|-|-|
| 60 | 10,000 on 10,000 tracks, in 200 planes | 30 days | 0.2 s | 15 MB |
| 23 | 7,000, each in its own plane | 10 days | 0.5 s | 15 MB |
| 150 | the same | 10 days | 4 s | 15 MB |
| 500 | the same | 10 days | 35 s | 15 MB |
| 23 | the same | 1,000 days | 12 s | 15 MB |
| 23, with `--top 7000` | the same | 10 days | 7 s | 3 GB |
| 23 | 50,000, each in its own plane | 10 days | 15 s | 50 MB |
| 1,000 | 1 | 10,000 days | 20 s | 350 MB |
| 30 | 1 | 1,000,000 days | 5 s | 1.1 GB |
| 2 | 1 | 10,000,000 days | 2 s | 2.4 GB |

## What's proved and what's tested
A proof covers every request, and a test only covers those that were tried. For the ideal orbits
above, and so long as memory and time don't run out, these are proved:
- No fleet that you're shown has two satellites that meet on the equator.
- Its tracks, gaps, evenness and timetable are right, and no angle or time is rounded.
- A search keeps to your limits, and its first fleet is the best safe one of the kind that it tries.
- A launch moves no flying satellite and opens no track. No other such launch of that size into its
  plane is both safe and better, among those whose crossings fall on the program's steps of time.
  That there are no others is only tested.

The proofs cover the values that are worked out. Passing on your options, cutting a file into lines
and words, printing each value in its place, and the messages and exit codes are only tested. The
rest of this section gives the whole account, with every caveat.

### Proved, in full
The proofs start from the two laws of motion in src/motion.stet. They count time in ticks, which are
equal steps, short enough that each of a fleet's crossings falls on one. They suppose that memory
and time don't run out. These are proved, for every request:
- **Meetings.** No fleet that's shown, whether searched, flying or launched, has two satellites at
  the same equator crossing together. Every rejected fleet has two that really meet. A flying fleet
  is only called unsafe if the two satellites that are named meet at that time and longitude.
- **Limits.** A searched fleet has the size that was asked for, and keeps to the limits on rates,
  days, planes and tracks. Its satellites really are in that many evenly spaced planes and on that
  many tracks, none of which is empty, or has two more than another. A track's satellites are
  numbered in a row, and follow by the steps that are given.
- **Tracks.** Each satellite is on exactly one track, and retraces that track's first satellite
  after its delay. The first satellites of two tracks never retrace each other, whatever the delay.
- **Gaps.** Each gap is the wait until a satellite retraces this one, and none does so sooner. A
  track's gaps add up to one cycle. The evenness is the fleet's shortest gap over its longest, and
  a search ranks fleets by that same figure.
- **The search.** The candidates and the rejected fleets are each in ranking order, with at most one
  fleet for a ratio and number of planes. A safe fleet of the kind that's searched (see "Searching
  for a fleet") is only left out if a listed one with its ratio and planes is as good, or the list
  is full of fleets that are as good. The same goes for an unsafe fleet that would have been listed.
  A step is only ruled out as filling the planes unequally if some set of planes would get more or
  less than its share.
- **A search's refusals.** "No fleet" is only the answer if no fleet of that kind is safe. Without
  `--tracks`, that means that no rate in the range repeats in time. A request is only called too
  large if it's past the limits above, and too many orbits are refused before the search begins. The
  search always ends, though its time has no proved limit. Neither it nor building one of its fleets
  can panic.
- **A launch** adds the number of satellites that was asked for, all in one plane. It moves no
  flying satellite and opens no track. No other such launch of that size into that plane is both
  safe and better. This and the next rule are proved among launches whose crossings fall on the
  fleet's ticks. That there are no other launches is only tested.
- **The list of launches** is in ranking order, with no plane twice. A plane that was considered is
  only left out if it has no room, or the list is full of launches that rank above all of its own.
  "No room" is only the answer if none of those planes has room, and none has more than it says.
- **The timetable** has every crossing of its orbit or cycle and no others, once each, in order of
  time and then of satellite, and with the right longitudes and headings.
- **Fractions.** A rate is read exactly, and is only unreadable if it's malformed or its numbers
  don't fit in 64 bits. Fractions are in lowest terms and print exactly, and turning ticks and
  angles into fractions rounds nothing.
- **A flying fleet.** A satellite's number and angles are read exactly, and it's placed at just
  those angles. No two satellites have one number, and new ones are numbered on from the highest.
  If a file is accepted, each line that has words outside its comment gives a satellite. Cutting the
  file into lines and words is only tested.
- **Near misses.** A pair is found exactly when a new satellite nearly meets another, and it's the
  pair that's described above. That the chosen launch is the one that's looked at, and that the
  warning is printed with those two satellites' numbers, is only tested.
- **Degrees.** An angle's text is exactly 360 times its turns, and no decimal ends in a zero. An
  angle that's accepted, in a file or in `--node`, is read exactly. So a printed one never reads
  back as a different angle, so long as it's read in the unit that it was printed in. One step of
  reading, dividing out a common factor, is checked on every call.

### Only tested
The proofs cover the values that are worked out, and not the report that's made of them. These are
only tested too:
- putting each value in its place in a table or in `--list`, and counting the gaps of each length
- the exit codes, the wording of a refusal, the ratio and `--max-days` that it suggests, and when
  it withholds that advice
- reading the command line and refusing a repeated option, apart from reading the values of
  `--rates`, `--planes` and `--node`
- passing the options on: that a search gets the limits that were given, a flying fleet gets its
  rate, a launch considers every plane in use or just `--node`, and `--fleet` picks the one shown
- that `--degrees` changes every angle and nothing else, including the fleets and their order
- that every good angle in degrees is accepted, that reading or printing one doesn't panic, and
  whether it's printed as a decimal or as a fraction in lowest terms
- that the tracks are spread evenly, or staggered
- that a good file is accepted, that a line that's given twice is refused, and which line is blamed
- that a listed fleet reads back with the same tracks, gaps and crossings
- the order of tracks, which satellite leads each, and the numbers of a flying fleet's planes
- the order of a launch's new satellites, and which of a plane's equally good launches is chosen
- that a launch as large as the stated room fits
- that checking a fleet or planning a launch doesn't panic, and when its numbers are too large.

src/search.tests compares a search's lists with a slow model, at up to 12 days and 75 satellites.
src/splits.tests and src/launch.tests compare small launches with every other that's possible, and
src/cuts.tests checks that the gaps that a plan leaves out don't change it. test/replay.py flies
the printed fleets in independent arithmetic, tries every launch for them, checks the warnings, and
reads their lists back. It makes every request in degrees too, and compares the two answers.

`stet prove --thorough` checks the proofs, and `stet test --thorough --scripts` runs the tests.
[src/proofs/README.md](src/proofs/README.md) is a guide to the proofs' files, and
[NOTES.md](NOTES.md) has the rules that a change has to keep.
