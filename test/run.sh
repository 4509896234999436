#!/bin/sh
# Tests the output and exit codes of the built program, $PROGRAM. It runs in an empty folder.
set -eu

# Runs a command, saves what it prints in the files out and err, and checks its exit code.
expect_exit() {
  expected_code=$1
  shift
  code=0
  "$@" > out 2> err || code=$?
  if [ "$code" != "$expected_code" ]; then
    echo "$*: expected exit code $expected_code, but got $code: $(cat err)"
    exit 1
  fi
}

expect_text() {
  grep -qF -- "$2" "$1" || { echo "expected '$2' in $1, but got: $(cat "$1")"; exit 1; }
}

mkdir herd
printf 'tag,sex,born_from,born_to,dam,sire\nA,F,,,,\n' > herd/animals.csv
expect_exit 0 "$PROGRAM" herd
expect_text out 'Read 1 animal'

# A report that can't be written never passes for a clean one.
expect_exit 3 sh -c '"$PROGRAM" herd > /dev/full'
expect_text err 'the report is incomplete'
expect_exit 3 sh -c '"$PROGRAM" herd --animal A > /dev/full'

# A link to a file that has gone isn't taken for a file that was left out.
ln -s gone.csv herd/movements.csv
expect_exit 2 "$PROGRAM" herd
expect_text err movements.csv
rm herd/movements.csv

# One loop through 5,000 animals, each of which is then in doubt.
awk 'BEGIN {
  print "tag,sex,born_from,born_to,dam,sire"
  for (i = 0; i < 5000; i++) print "A" i ",F,,,A" (i + 1) % 5000 ","
}' > herd/animals.csv
expect_exit 1 "$PROGRAM" herd
expect_text out 'Found 5,000 doubtful parents'
grep '^  Dam .* is doubtful' out | sort -u | wc -l > count
expect_text count 5000

# Gives one cow 1,500 calves, each dated by a year. The argument works that out from i.
one_cow() {
  awk 'BEGIN {
    print "tag,sex,born_from,born_to,dam,sire\nD,F,,,,"
    for (i = 0; i < 1500; i++) { year = '"$1"'; print "C" i ",M," year "-01-01," year "-12-31,D," }
  }' > herd/animals.csv
}

one_cow '1000 + i'
expect_exit 0 "$PROGRAM" herd

one_cow '2010 + i % 10'
expect_exit 1 "$PROGRAM" herd
expect_text out 'Found 1,500 doubtful parents'
expect_text out "These 1,500 calves of hers can't all be 280 days apart."

# Two more calves, with exact dates, leave the rest only the middle of the year.
one_cow 2023
printf 'A,M,2022-07-01,2022-07-01,D,\nB,M,2024-06-01,2024-06-01,D,\n' >> herd/animals.csv
expect_exit 1 "$PROGRAM" herd
expect_text out 'Found 1,502 doubtful parents'
expect_text out "The calf is too close to another of hers, unless they're twins."

# She's also tested empty on most days for three years, which rules out every calf.
awk 'BEGIN {
  print "tag,date,event"
  for (year = 2022; year <= 2024; year++)
    for (month = 1; month <= 12; month++)
      for (day = 1; day <= 28; day++) printf "D,%d-%02d-%02d,empty\n", year, month, day
}' > herd/events.csv
expect_exit 1 "$PROGRAM" herd
grep -c 'No day in the birth range fits her pregnancy tests' out > count
expect_text count 1502

# Each of 1,000 bulls sired 10 calves in North, and 30 the next year after a move that's missing.
mkdir bulls
awk 'BEGIN {
  print "tag,sex,born_from,born_to,dam,sire"
  print "tag,date,paddock" > "bulls/movements.csv"
  for (bull = 0; bull < 1000; bull++) {
    print "S" bull ",M,,,,"
    print "S" bull ",2020-01-01,North" > "bulls/movements.csv"
    for (i = bull * 40; i < bull * 40 + 40; i++) {
      year = i % 40 < 10 ? 2022 : 2023
      print "D" i ",F,,,,\nK" i ",F," year "-03-01," year "-03-31,D" i ",S" bull
      print "D" i ",2020-01-01," (year == 2022 ? "North" : "South") > "bulls/movements.csv"
    }
  }
}' > bulls/animals.csv
expect_exit 1 "$PROGRAM" bulls
[ "$(grep -c ': explains' out)" = 1000 ]
[ "$(grep -c 'a move of S.* to South .*: explains 30 conflicts' out)" = 1000 ]

expect_exit 2 "$PROGRAM" missing
expect_text err 'no such file or folder'

expect_exit 0 "$PROGRAM" --help
expect_text out usage
