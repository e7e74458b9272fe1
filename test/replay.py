#!/usr/bin/env python3
"""Checks the built program's output by flying each printed fleet, in Python's own fractions.

This is written from README.md and NOTES.md, and uses none of the program's congruences or ticks.
"""
import os
import random
import re
import subprocess
from collections import Counter
from fractions import Fraction
from functools import cache
from itertools import combinations
from math import ceil

HALF = Fraction(1, 2)


def call_once(words):
    print(*words)
    return subprocess.run([os.environ["PROGRAM"], *words], capture_output=True, text=True)


def call(*arguments):
    """Makes the request in turns, and checks that in degrees only the angles differ."""
    words = [str(argument) for argument in arguments]
    done, again = call_once(words), call_once(request_in_degrees(words))
    convert = list_in_degrees if "--list" in words else report_in_degrees
    assert (again.returncode, again.stdout) == (done.returncode, convert(done.stdout))
    assert again.stderr == re.sub(r"(?<=at longitude )\S+", lambda m: degrees(m[0]), done.stderr)
    return done


@cache
def degrees(turns):
    """Gives the shortest decimal that's exact, or else a fraction."""
    value = Fraction(turns) * 360
    if 10**64 % value.denominator != 0:
        return str(value)
    whole, decimals = divmod(value.numerator * 10**64 // value.denominator, 10**64)
    return f"{whole}.{decimals:064}".rstrip("0").rstrip(".")


def request_in_degrees(words):
    changed = words + ["--degrees"]
    if "--node" in words:
        at = words.index("--node") + 1
        changed[at] = degrees(words[at])
    if "--flying" in words:
        at = words.index("--flying") + 1
        changed[at] = "degrees.txt"
        with open(words[at]) as turns, open(changed[at], "w") as file:
            file.write(list_in_degrees(turns.read()))
    return changed


def list_in_degrees(text):
    rows = map(str.split, text.splitlines())
    return "".join(f"{name} {degrees(node)} {degrees(phase)}\n" for name, node, phase in rows)


def report_in_degrees(text):
    text = text.replace("Angles are in turns", "Angles are in degrees")
    text = re.sub(r"(\S+) turn apart", lambda m: f"{degrees(m[1])} degrees apart", text)
    text = text.replace(" 1 degrees apart", " 1 degree apart")
    # Only a table's lines have two spaces after their first word.
    return re.sub(r"(?m)^(\S+  .*\n)+", lambda m: table_in_degrees(m[0].splitlines()), text)


def table_in_degrees(lines):
    names, *rows = cells(lines)
    for at, name in enumerate(names):
        if name in ("node step", "phase step", "node", "phase", "new phases", "longitude"):
            for row in rows:
                row[at] = ", ".join(map(degrees, row[at].split(", ")))
    widths = [max(map(len, column)) for column in zip(names, *rows)]
    if names[0] == "time":  # A search's timetable may leave its times room to spare.
        widths[0] = lines[0].index("satellite") - 2
    return "".join("  ".join(map(str.ljust, row, widths)).rstrip() + "\n" for row in [names, *rows])


def run(*arguments):
    """Returns the exit code, and each section's lines by its first word."""
    done = call(*arguments)
    sections = [section.splitlines() for section in done.stdout.split("\n\n") if section]
    by_name = {lines[0].split()[0]: lines for lines in sections}
    check_columns(by_name)
    return done.returncode, by_name


def request_to_fly(satellites, rate):
    """Writes the fleet's file, and returns the request that checks it."""
    with open("fleet.txt", "w") as file:
        file.writelines(f"{name} {node} {phase}\n" for name, (node, phase) in satellites.items())
    return ["--flying", "fleet.txt", "-r", rate]


def cells(lines):
    return [re.split(r"  +", line) for line in lines]


def check_columns(sections):
    """Each cell of a table starts under its heading."""
    for name, lines in sections.items():
        table = [line for line in lines[1:] if not line.startswith(("Gaps:", "Evenness:"))]
        starts = {tuple(gap.end() for gap in re.finditer(r"  +", line)) for line in table}
        assert len(starts) <= 1, f"the columns of the {name} table don't line up"


def place(satellite, rate, time):
    node, phase = satellite
    return (node - time) % 1, (phase + rate * time) % 1


def crossings(satellite, rate, until):
    """Yields the time, heading and longitude of each crossing."""
    time = -satellite[1] % HALF / rate
    while time < until:
        node, phase = place(satellite, rate, time)
        yield time, "north" if phase == 0 else "south", (node + phase) % 1
        time += HALF / rate


def check_tracks(tracks, satellites, rate):
    """Returns all the gaps."""
    cycle, all_gaps, owners = rate.denominator, [], {}
    for track, members in tracks.items():
        leader = satellites[members[0][0]]
        delays = [delay for _, delay, _ in members] + [cycle]
        assert delays[0] == 0
        for index, (number, delay, gap) in enumerate(members):
            for time in (0, Fraction(22, 7)):
                assert place(satellites[number], rate, time + delay) == place(leader, rate, time)
            assert 0 < gap == delays[index + 1] - delay
            all_gaps.append(gap)

        # Tracks that rise through the equator at one place are the same track.
        for _, heading, longitude in crossings(leader, rate, cycle):
            if heading == "north":
                assert owners.setdefault(longitude, track) == track
    return all_gaps


def check_spread(tracks, satellites, rate, planes):
    """The tracks are evenly spaced, or else their crossings would coincide, and are staggered."""
    spacing = Fraction(1, rate.numerator)
    leaders = [satellites[members[0][0]] for members in tracks.values()]
    crossed = [entry for leader in leaders for entry in crossings(leader, rate, rate.denominator)]
    rising = sorted(longitude for _, heading, longitude in crossed if heading == "north")
    if planes % 2 == 0 and len(tracks) % 2 == 0 and (rate.numerator + rate.denominator) % 2 == 1:
        longitudes, gap = sorted(entry[2] for entry in crossed), spacing / (2 * len(tracks))
    else:
        longitudes, gap = rising, spacing / len(tracks)
    assert {b - a for a, b in zip(longitudes, longitudes[1:] + [longitudes[0] + 1])} == {gap}


def check_fleet(sections, size, number, whole_cycle):
    row = cells(sections["Candidate"][2:])[number - 1]
    rate, planes, track_count, node_step, phase_step = map(Fraction, row[1:6])
    shortest, longest, evenness = map(Fraction, row[6:])
    satellites, tracks, track_of = {}, {}, {}
    for row in cells(sections["Fleet"][3:]):
        track, name, plane, node, phase, delay, gap = map(Fraction, row)
        assert name not in satellites and node == (plane - 1) / planes
        satellites[name], track_of[name] = (node, phase), track
        tracks.setdefault(track, []).append((name, delay, gap))
    assert sorted(satellites) == list(range(1, size + 1)) and len(tracks) == track_count

    loads = Counter(node for node, _ in satellites.values())
    assert len(loads) == planes and max(loads.values()) == ceil(size / planes)
    assert max(loads.values()) - min(loads.values()) <= 1
    lengths = [len(members) for members in tracks.values()]
    assert max(lengths) - min(lengths) <= 1
    for name in range(1, size):
        if track_of[name] == track_of[name + 1]:
            node, phase = satellites[name]
            assert satellites[name + 1] == ((node + node_step) % 1, (phase + phase_step) % 1)

    check_spread(tracks, satellites, rate, planes)
    gaps = check_tracks(tracks, satellites, rate)
    assert (shortest, longest, evenness) == (min(gaps), max(gaps), min(gaps) / max(gaps))
    assert sections["Fleet"][1] == gaps_line(gaps)
    check_timetable(sections, satellites, track_of, rate, whole_cycle)


def gaps_line(gaps):
    counts = sorted(Counter(gaps).items())
    return "Gaps: " + ", ".join(f"{count} of length {gap}" for gap, count in counts)


def check_timetable(sections, satellites, track_of, rate, whole_cycle):
    flown = sorted(
        (time, name, track_of[name], heading, longitude)
        for name, satellite in satellites.items()
        for time, heading, longitude in crossings(satellite, rate, rate.denominator)
    )
    assert len({(entry[0], entry[4]) for entry in flown}) == len(flown), "two satellites meet"
    until = rate.denominator if whole_cycle else 1 / rate
    assert sections["Equator"][0].endswith(f"until day {until}")
    expected = [[str(cell) for cell in entry] for entry in flown if entry[0] < until]
    assert cells(sections["Equator"][2:]) == expected


def check_rejections(sections, size, plane_counts):
    for row in cells(sections.get("Rejected", [])[2:]):
        rate, planes, tracks, node_step, phase_step = map(Fraction, row[:5])
        assert int(planes) in plane_counts and (node_step * planes).denominator == 1
        assert int(row[5].split(" and ")[1]) <= ceil(size / tracks), "both are on the first track"
        time, longitude = map(Fraction, row[6:])
        for name in map(int, row[5].split(" and ")):
            node, phase = place(((name - 1) * node_step, (name - 1) * phase_step), rate, time)
            assert phase in (0, HALF) and (node + phase) % 1 == longitude


def ranking_key(row):
    rate = Fraction(row[1])
    return int(row[3]), -Fraction(row[8]), rate.denominator, int(row[2]), rate


def room(rate, planes):
    """Counts the satellites that one track can hold, by trying each delay that lands in a plane."""
    delays = (Fraction(slot, planes) for slot in range(planes * rate.denominator))
    return len({first_crossing(place((0, 0), rate, -delay), rate) for delay in delays})


def first_crossing(satellite, rate):
    time, _, longitude = next(crossings(satellite, rate, 1 / rate))
    return time, longitude


def check_reads_back(request, rate, sections):
    """The listed fleet is the one that was shown, and is shown the same when it's read back."""
    rows = [row for row in cells(sections["Fleet"][3:]) if row[0] != "track"]
    listed = call(*request, "--list").stdout
    assert listed.splitlines() == [
        f"{row[1]} {row[3]} {row[4]}" for row in sorted(rows, key=lambda row: int(row[1]))
    ]
    with open("listed.txt", "w") as file:
        file.write(listed)
    code, again = run("--flying", "listed.txt", "-r", rate, "--whole-cycle")
    assert code == 0 and again["Fleet"][1] == sections["Fleet"][1]
    assert cells(again["Fleet"][4:]) == rows
    assert cells(again["Equator"]) == cells(sections["Equator"])


def delay_after(leader, follower, rate):
    """Tries each time at which the follower's plane is where the leader's began."""
    delays = ((follower[0] - leader[0]) % 1 + day for day in range(rate.denominator))
    return next((delay for delay in delays if place(follower, rate, delay) == leader), None)


def group(satellites, rate):
    """Returns the tracks in order, each as the delays and numbers of its satellites."""
    tracks = []
    for name in sorted(satellites):
        for track in tracks:
            delay = delay_after(satellites[track[0][1]], satellites[name], rate)
            if delay is not None:
                track.append((delay, name))
                break
        else:
            tracks.append([(0, name)])
    return [sorted(track) for track in tracks]


def longest_first(tracks, rate):
    ends = [sorted(delay for delay, _ in track) + [rate.denominator] for track in tracks]
    return sorted((b - a for delays in ends for a, b in zip(delays, delays[1:])), reverse=True)


def free_slots(satellites, rate, node):
    """Returns the track, delay and place of each safe slot in the plane, in order."""
    taken = {first_crossing(satellite, rate) for satellite in satellites.values()}
    slots = []
    for number, track in enumerate(group(satellites, rate)):
        leader = satellites[track[0][1]]
        for day in range(rate.denominator):
            delay = (node - leader[0]) % 1 + day
            if first_crossing(place(leader, rate, -delay), rate) not in taken:
                slots.append((number, delay, place(leader, rate, -delay)))
    return slots


def best_launch(satellites, rate, node, count):
    """Tries every choice of slots, and returns the best one's gaps, node and slots."""
    tracks, launches = group(satellites, rate), []
    for slots in combinations(free_slots(satellites, rate, node), count):
        grown = [
            track + [(delay, None) for on, delay, _ in slots if on == number]
            for number, track in enumerate(tracks)
        ]
        launches.append((longest_first(grown, rate), node, slots))
    return min(launches, default=None)


def check_flying(sections, satellites, rate, whole_cycle):
    nodes = sorted({node for node, _ in satellites.values()})
    tracks, track_of, order = {}, {}, []
    for row in cells(sections["Fleet"][4:]):
        track, name, plane, node, phase, delay, gap = map(Fraction, row)
        assert satellites[name] == (node, phase) and nodes.index(node) + 1 == plane
        tracks.setdefault(track, []).append((name, delay, gap))
        track_of[name] = track
        order.append((track, name))
    grouped = enumerate(group(satellites, rate), 1)
    assert order == [(number, name) for number, track in grouped for _, name in track]

    gaps = check_tracks(tracks, satellites, rate)
    counts = re.search(r": (\d+) \w+ on (\d+) \w+, in (\d+) planes?, ", sections["Fleet"][0])
    assert list(map(int, counts.groups())) == [len(satellites), len(tracks), len(nodes)]
    assert sections["Fleet"][1:3] == [gaps_line(gaps), f"Evenness: {min(gaps) / max(gaps)}"]
    check_timetable(sections, satellites, track_of, rate, whole_cycle)
    table = cells(sections["Equator"][1:])
    widths = [max(map(len, column)) for column in zip(*table)]
    assert sections["Equator"][1] == "  ".join(map(str.ljust, table[0], widths)).rstrip()


def check_meeting(request, satellites, rate):
    done = call(*request)
    assert (done.returncode, done.stdout) == (1, "")
    first, second, time, longitude = map(Fraction, re.findall(r"[\d/]+", done.stderr))
    assert first < second
    for name in (first, second):
        assert first_crossing(satellites[name], rate) == (time, longitude)


def nearly_meet(a, b):
    return any(
        all(min((x + shift - y) % 1, (y - x - shift) % 1) < Fraction(1, 3600) for x, y in zip(a, b))
        for shift in (0, HALF)
    )


def warning(satellites, added):
    grown = satellites | added
    for second in sorted(added):
        for first in sorted(grown):
            if first < second and nearly_meet(grown[first], grown[second]):
                return f"onetrack: warning: satellites {first} and {second} nearly meet\n"
    return ""


def check_launch(draw, request, satellites, rate, nodes, count):
    request = [*request, "--add", count]
    launches = sorted(filter(None, (best_launch(satellites, rate, node, count) for node in nodes)))
    if not launches:
        done, most = call(*request), max(len(free_slots(satellites, rate, node)) for node in nodes)
        assert (done.returncode, done.stdout) == (1, "")
        assert done.stderr.endswith(f"room for at most {most}\n")
        return

    number = draw.randint(1, len(launches))
    code, sections = run(*request, "-f", number, "--whole-cycle")
    assert code == 0 and cells(sections["Candidate"][2:]) == [
        [str(cell) for cell in (rank, node, gaps[-1], gaps[0], gaps[-1] / gaps[0])]
        + [", ".join(str(phase) for _, _, (_, phase) in slots)]
        for rank, (gaps, node, slots) in enumerate(launches, 1)
    ]
    _, _, slots = launches[number - 1]
    added = {name: slot[2] for name, slot in enumerate(slots, max(satellites) + 1)}
    check_flying(sections, satellites | added, rate, whole_cycle=True)
    check_reads_back([*request, "-f", number], rate, sections)
    assert call(*request, "-f", number).stderr == warning(satellites, added)


def check_drawn_search(draw):
    low = Fraction(draw.randint(1, 48), 3)
    high = low + Fraction(draw.randint(0, 4), 4)
    size, days = draw.randint(1, 24), draw.randint(3, 6)
    least = draw.randint(1, size)
    most = least + draw.randint(0, 3)
    request = ["-r", f"{low}..{high}", "-n", size, "-p", f"{least}..{most}", "-d", days]
    rates = {Fraction(top, cycle) for cycle in range(1, days + 1) for top in range(17 * cycle + 1)}
    plane_counts = range(least, min(most, size) + 1)
    rooms = [room(rate, planes) for rate in rates if low <= rate <= high for planes in plane_counts]
    tracks = fewest = ceil(size / max(rooms))
    if draw.random() < 0.3:
        tracks = draw.randint(1, size)
        request += ["-t", tracks]

    code, sections = run(*request)
    check_rejections(sections, size, plane_counts)
    assert code == (1 if tracks < fewest else 0)
    if code == 1:
        assert "Candidate" not in sections
        return
    check_fleet(sections, size, 1, whole_cycle=False)

    candidates = cells(sections["Candidate"][2:])
    assert int(candidates[0][3]) == tracks
    for row in candidates:
        rate = Fraction(row[1])
        assert low <= rate <= high and rate.denominator <= days and least <= int(row[2]) <= most
    keys = [ranking_key(row) for row in candidates]
    assert keys == sorted(set(keys)) and len(keys) <= 10
    number = draw.randint(1, len(candidates))
    code, sections = run(*request, "-f", number, "--whole-cycle")
    assert code == 0
    check_fleet(sections, size, number, whole_cycle=True)
    check_reads_back([*request, "-f", number], candidates[number - 1][1], sections)


def draw_flying_fleet(draw):
    """Most satellites are on the track of an earlier one, or on the track opposite it."""
    rate, grid = Fraction(draw.randint(1, 40), draw.randint(1, 7)), draw.choice([2, 4, 6])
    satellites = {}
    for name in draw.sample(range(1, 100), draw.randint(1, 7)):
        node, phase = Fraction(draw.randrange(grid), grid), Fraction(draw.randrange(10), 10)
        if satellites and draw.random() < 0.85:
            delay = Fraction(draw.randrange(grid * rate.denominator), grid)
            node, phase = place(draw.choice(list(satellites.values())), rate, delay)
            if draw.random() < 0.3:
                node, phase = (node + HALF) % 1, (phase + HALF) % 1
        taken = {first_crossing(satellite, rate) for satellite in satellites.values()}
        if first_crossing((node, phase), rate) not in taken or draw.random() < 0.1:
            satellites[name] = node, phase
    return satellites, rate


def check_drawn_flying_fleet(draw):
    satellites, rate = draw_flying_fleet(draw)
    request = request_to_fly(satellites, rate)
    firsts = {first_crossing(satellite, rate) for satellite in satellites.values()}
    if len(firsts) < len(satellites):
        check_meeting(request, satellites, rate)
        return
    code, sections = run(*request)
    assert code == 0
    check_flying(sections, satellites, rate, whole_cycle=False)
    in_use = {node for node, _ in satellites.values()}
    check_launch(draw, request, satellites, rate, in_use, draw.randint(1, 4))
    node = Fraction(draw.randrange(12), 12)
    check_launch(draw, [*request, "--node", node], satellites, rate, [node], draw.randint(1, 3))


def check_drawn_measured_fleet(draw):
    """Its angles are up to 0.1 degree from a design's, or from those opposite."""
    rate, satellites = Fraction(draw.choice(["29/2", "43/3", "57/4"])), {}
    design = [place((0, 0), rate, Fraction(slot, 2)) for slot in range(2 * rate.denominator)]
    for name, angles in zip(draw.sample(range(1, 100), 4), draw.sample(design, 4)):
        shift = draw.choice([0, HALF])
        errors = [Fraction(draw.randint(-2, 2), 7200) for _ in angles]
        satellite = tuple((angle + shift + error) % 1 for angle, error in zip(angles, errors))
        taken = {first_crossing(other, rate) for other in satellites.values()}
        if first_crossing(satellite, rate) not in taken:
            satellites[name] = satellite
    in_use = {node for node, _ in satellites.values()}
    request = request_to_fly(satellites, rate)
    check_launch(draw, request, satellites, rate, in_use, draw.randint(1, 3))


def check_finest_angles(draw):
    """Their degrees have too many digits for 64 bits, or even for 128."""
    for turn in (2**60, 2 * 5**25, 2 * 3**37, 2 * (2**59 - 1)):
        phases = [Fraction(parts, turn) for parts in (1, draw.randrange(turn), turn - 1)]
        satellites = {name: (0, phase) for name, phase in enumerate(phases, 1)}
        request = [*request_to_fly(satellites, 1), "--add", 1, "--node", Fraction(turn - 3, turn)]
        code, sections = run(*request, "--whole-cycle")
        assert code == 0
        check_reads_back(request, 1, sections)


def check_numbers_of_every_width():
    """`run` checks the columns."""
    for size in (10**digits for digits in range(6)):
        for rate in (14, "233/16", 10**7):
            assert run("-r", rate, "-n", size, "-p", 1, "-d", 16, "-t", size)[0] == 0


def main():
    draw = random.Random(1)
    for _ in range(150):
        check_drawn_search(draw)
    for _ in range(200):
        check_drawn_flying_fleet(draw)
    for _ in range(100):
        check_drawn_measured_fleet(draw)
    check_finest_angles(draw)
    check_numbers_of_every_width()


if __name__ == "__main__":
    main()
