# Reviews

## 2027-01-09, at d40ad4a
One bug, which is a slow launch. I saw no panic, and no answer that the documents rule out.

### What I tried
- About 35,000 drawn requests in turns and degrees, on cycles of up to 15 days, against a separate
  model in exact fractions. For flying fleets and launches it tried every launch, compared the whole
  output or refusal, and read launches' lists back. For searches it checked the order of the list,
  and one fleet's limits, safety, tracks, gaps and timetable. They all agreed.
- Odd files: CR LF, a byte order mark, bad bytes in a comment, a number twice, a folder, a link, a
  named pipe, a pipe that stalls for 40 s, and the program's own list piped back in.
- Malformed angles and rates, the largest satellite number, the 64-bit limits, a million satellites,
  and cycles of up to 50 million days.

### Bug: a launch takes minutes if each satellite has its own node
Measured angles are like that, since no two nodes agree to the last decimal.

    python3 -c '
    for i in range(1, 7001):
        print(i, f"{i*1370037%3600000/10000:.4f} {i*i*7919%3600000/10000:.4f}")' > fleet.txt
    onetrack --flying fleet.txt --rates 15.1 --degrees --add 23

- **The right answer** is the same list in a few seconds. Checking this fleet takes under 0.1 s. A
  Python script for such fleets, with each satellite alone on its track, ranked the same ten planes
  with the same shortest gaps in 0.5 s.
- **The program** printed nothing for 106 s on an idle machine, and for 192 s on a busy one. With
  `--add 1` it took 49 s. With drawn angles, 650 satellites took 1 s, 2,000 took 11 s and 7,000 took
  127 s. README.md says that the time grows with the planes and slots, but its slowest launch takes
  35 s, and its fleet of 10,000 takes 20 s.

### For the owner to decide
Each of these follows the documents, but could hurt a user.
1. **A launch can be put metres from a flying satellite.** With the lines `1 0 0` and
   `2 0 180.0001`, `-r 29/2 --degrees --add 1` chooses `3 0 180`. That's about 12 m from satellite 2
   in low orbit, all the way round. Only exact meetings count, and measured angles are never exact.
2. **A file in turns is accepted under `--degrees`, and can hide a meeting.** With `1 0 0` and
   `2 1/2 1/2`, `-r 29/2` says that the two meet. Adding `--degrees` shows a safe fleet.
3. **A file whose lines end in a bare CR can lose satellites.** `1 0 0 # a\r2 1/2 1/2 # b\r` is read
   as one satellite and a comment, so that same meeting is missed. Without comments it's refused.
4. **A file that's cut short in a number is accepted.** `1 0 0\n2 180 18`, cut from `2 180 180`, is
   safe under `-r 29/2 --degrees`, though the whole file isn't.
5. **Meetings away from the equator are offered.** `-r 15 -n 3 -p 3` gives all three satellites one
   phase. In polar orbits, they'd reach each pole together.
6. **The `--max-days` that the program suggests can take minutes, with no sign of progress.**
   `-r 15.05471 -n 4408 -p 1..200` suggests 100000, and then took 274 s on a busy machine. So does
   `-r 14.34217 --degrees --add 10` for the first 66 lines of the file above, which then took 122 s
   and 1 GB. An earlier ticket settled that a search has no limit on its time.
7. **A search can miss a better fleet**, which that ticket settled too. `-r 85/6 -n 5 -p 1 -t 2`
   offers an evenness of 1/2, but the phases 0, 1/3, 2/3, 1/12 and 7/12 give 2/3. And
   `-r 15 -n 4 -p 2 -t 2` says that "every fleet on so few tracks" has a
   meeting, but one with planes a quarter of a turn apart is safe: `1 0 0`, `2 1/4 1/4`, `3 0 1/2`
   and `4 1/4 3/4`.

## 2027-01-09, second review, at 3714f27
One small bug, which is advice that the program then refuses. I saw no panic, and no wrong fleet,
launch or table. The code hasn't changed since the review above, and I didn't repeat its findings.

### What I tried
Each of the first four agreed with a separate model in exact fractions.
- About 21,000 searches in both units, at up to 35 days and 130 satellites. This time I compared the
  whole list of candidates, with each one's best step, and the whole list of rejected fleets.
- About 10,000 launches of up to 40, on cycles of 16 to 60 days, with ties and long runs of taken
  slots. I compared the table of launches, or the room that's given.
- About 35,000 launches near the 64-bit limit, for which are refused, and that the rest are safe,
  open no track and read back.
- The simplest ratio in 2,000 narrow ranges, and then the `--max-days` that's suggested for each.
- Following that advice for 1,200 single rates with 4 to 8 decimals, which found the bug.
- Repeated and misspelled options, UTF-16, NUL bytes, joined files, decimal commas, angles of
  300,000 digits, a closed output, and a limit on the output's size.
- The times of some 20 searches and launches of real sizes, with up to 42,000 satellites or 3,650
  days. None took over 7 s.

### Bug: it suggests a `--max-days` that it then refuses
A rate that's copied from a satellite's published elements has eight decimals.

    onetrack -r 14.57109562 -n 24 -p 24
    onetrack -r 14.57109562 -n 24 -p 24 -d 50000000

- **The right answer** to the first is that the ratio "is too large to work with exactly. Widen
  --rates, or give a fraction such as 43/3", as it is for `-r 15.72125391`. NOTES.md says that "a
  longer `--max-days` is only suggested if the search would accept it". Here orbits × days × planes
  is about 8.7 × 10^17, which is over README.md's limit of 2^59 on any number of tracks.
- **The program** says "The simplest is 728554781/50000000, which needs --max-days 50000000". The
  second command then printed nothing for about 70 s, and exited with 2 and "these numbers are too
  large to work with exactly". That message doesn't say what to change.
- **A flying fleet** gets the same advice, and is refused at once. With the lines
  `1 247.4627 325.0288` and `2 10.5 130.536`, `-r 15.501034 --degrees` suggests 500000, and then
  exits with 2. For that file, the advice failed for 238 of 300 drawn rates with six decimals, and
  for 165 of the 168 with eight that got any. With four or five decimals it always worked.

### For the owner to decide
The documents allow each of these, but they could hurt a user.
1. **Measured or rounded angles make a fleet look perfectly even.** With `1 0 0` and `2 10 215`,
   `-r 29/2 --degrees` gives one track and an evenness of 1/71. With `215.0001` it gives two tracks
   and `Evenness: 1`, since a satellite that's alone on its track has one gap. Three satellites within
   0.002 degrees of each other get 1 too. Likewise, the list from `-r 29/2 -n 7 -p 7 --degrees` has
   sevenths, and once it's rounded to four decimals, its one track with gaps of 2/7 day reads back as
   seven with gaps of 2 days.
2. **A second `--flying` silently replaces the first.** With `1 0 0` in a.txt and `2 1/2 1/2` in
   b.txt, `-r 29/2 --flying a.txt --flying b.txt` shows a safe fleet of one, and exits with 0. In one
   file, those two meet. A second `--node` replaces the first in the same way.
3. **A generous `--max-days` refuses a small fleet.** For the one line `1 0 0`,
   `-r 29/2 -d 1000000000` says "these numbers are too large to work with exactly", though the cycle
   is 2 days, and `--help` gives that value as allowed. The message doesn't name the option.
