#!/bin/sh
# Tests the output and exit codes of the built program, $PROGRAM. It runs in an empty folder.
set -eu

# Runs a command, saves what it prints in the files out and err, and checks its exit code.
expect_exit() {
  expected_code=$1
  shift
  code=0
  "$@" > out 2> err || code=$?
  if [ "$code" != "$expected_code" ]; then
    echo "$*: expected exit code $expected_code, but got $code: $(cat err)"
    exit 1
  fi
}

expect_text() {
  grep -qF -- "$2" "$1" || { echo "expected '$2' in $1, but got: $(cat "$1")"; exit 1; }
}

expect_exit 0 "$PROGRAM" --rates 14..15 --satellites 6 --planes 2..3
expect_text out 29/2

expect_exit 2 "$PROGRAM" --rates 15..14 --satellites 6 --planes 2..3
expect_text err 'lower end first'

expect_exit 0 "$PROGRAM" --help
expect_text out usage

if [ -w /dev/full ]; then
  expect_exit 3 sh -c '"$PROGRAM" -r 14 -n 3 -p 3 > /dev/full'
  expect_text err 'the output is incomplete'
fi

# A large fleet and a wide search. The timetable has two crossings for each satellite.
expect_exit 0 "$PROGRAM" --rates 11..16 --satellites 100000 --planes 1..2000 --max-days 60
expect_text out 'Fleet 1: 100,000 satellites on 1 track'
test "$(grep -c -e north -e south out)" = 200000

# The finest angles that fit in 64 bits, and then some that don't.
expect_exit 0 "$PROGRAM" -r 1000000000 -d 1 -n 24000 -p 24000 -t 24000
expect_exit 0 "$PROGRAM" -r 1000000000 -d 1 -n 24000 -p 24000 -t 24000 --list
mv out finest.txt
expect_exit 0 "$PROGRAM" -r 1000000000 -d 1 --flying finest.txt --list
cmp out finest.txt
expect_exit 0 "$PROGRAM" -r 1000000000 -d 1 -n 24000 -p 24000 -t 24000 --list --degrees
mv out finest.txt
expect_exit 0 "$PROGRAM" -r 1000000000 -d 1 --flying finest.txt --list --degrees
cmp out finest.txt
expect_exit 2 "$PROGRAM" -r 1000000000 -d 1 -n 24100 -p 24100 -t 24100
expect_text err 'too large to work with exactly'
test ! -s out

# A track's number can be wider than its heading.
expect_exit 0 "$PROGRAM" -r 14 -n 100000 -p 1
columns=$(awk 'match($0, /north|south/) { print RSTART }' out | sort -u | wc -l)
test "$columns" -eq 1 || { echo "the timetable's headings aren't in one column"; exit 1; }

# A launch of 30 for 500 satellites in 20 planes, on a 30-day cycle, has two seconds. More tracks
# give it more slots to weigh.
for tracks in 5 50 500; do
  "$PROGRAM" -r 431/30 -d 30 -n 500 -p 20 -t "$tracks" --list > fleet.txt
  expect_exit 0 timeout 2 "$PROGRAM" -r 431/30 -d 30 --flying fleet.txt --add 30
  expect_text out "530 satellites on $tracks tracks, in 20 planes"
done

# A long cycle, with the whole launch in one gap.
echo '1 0 0' > fleet.txt
expect_exit 0 "$PROGRAM" -r 14.0001 -d 10000 --flying fleet.txt --add 99
expect_text out 'Gaps: 100 of length 100'

# Has ten seconds to plan a launch for fleet.txt. The checksum is that of the report that comes from
# weighing every gap for every plane.
expect_launch() {
  checksum=$1
  shift
  expect_exit 0 timeout 10 "$PROGRAM" --flying fleet.txt --degrees "$@"
  test "$(cksum < out | cut -d ' ' -f 1)" = "$checksum" || { echo "$*: got $(head out)"; exit 1; }
}

# Writes 7,000 satellites, from formulas in i for the node and phase in ten-thousandths of a degree.
write_fleet() {
  python3 -c "
for i in range(1, 7001):
    print(i, *(f'{angle % 3600000}/10000' for angle in ($1, $2)))" > fleet.txt
}

# Each satellite has its own node, so there are as many planes to try as satellites.
write_fleet '1370037 * i' '7919 * i * i'
expect_launch 1850496469 --rates 15.1 --add 23

# The same goes if the file is in order of node, and each plane is better than the one before it,
write_fleet '950 * i - i * i // 16' '7919 * i * i + i // 7'
expect_launch 53765605 --rates 15.1 --add 60

# if the satellites share a few tracks, or many,
write_fleet '1370030 * i' '-151 * (137003 * i + 360000 * i * i) + 7 * (i % 50)'
expect_launch 4115599446 --rates 15.1 --add 23
write_fleet '1370030 * i' '-151 * (137003 * i + 360000 * i * i) + 7 * (i % 3500)'
expect_launch 4062269455 --rates 15.1 --add 23

# or if the planes all tie, and each one's best slot is taken from the opposite plane.
"$PROGRAM" -r 43/3 -n 7000 -p 7000 -t 7000 --degrees --list > fleet.txt
expect_launch 1289870020 --rates 43/3 --add 23
