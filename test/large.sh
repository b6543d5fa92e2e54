#!/bin/sh
# Runs the built program on 20,000 files, and on a log that's larger than its allowance has left.
set -eu
export TZ=UTC
cat > worth.json <<END
{
  "folders": {"office": "office"},
  "day_allowance": "300MB", "night_allowance": 0,
  "night_starts": "$(date -d '+6 hours' +%H:%M)", "night_ends": "$(date -d '+12 hours' +%H:%M)",
  "longest_delay": "0s"
}
END
look() { "$PROGRAM" --config worth.json --depot depot --once 2> log; }

for folder in $(seq 100); do
  mkdir -p office/$folder
  seq 200 | split -l 1 - office/$folder/
done
truncate -s 200000000 office/weather.log
look
[ "$(ls depot/outbox | wc -l)" = 20001 ]
grep -q 'Nothing is waiting' depot/ledger.txt

# Files that were only touched cost nothing, and the log costs its ending.
rm -r depot/outbox
touch office/1/*
echo rain >> office/weather.log
look
[ "$(ls depot/outbox)" = 0000020002.parcel ]
[ "$(tail -n +2 depot/outbox/*)" = rain ]

# Once an early byte has changed, all of it has to wait.
printf x | dd of=office/weather.log bs=1 seek=12345678 conv=notrunc status=none
echo hail >> office/weather.log
look
[ "$(ls depot/outbox)" = 0000020002.parcel ]
grep -q 'weather.log  200.0 MB .* not enough is left' depot/ledger.txt

# A file that has outgrown every allowance isn't even read.
truncate -s 1T office/weather.log
look
grep -q 'weather.log  1.1 TB .* larger than any' depot/ledger.txt
