#!/bin/sh
# Runs the built program with newest_only, on 20,000 files whose parcels are never sent.
set -eu
export TZ=UTC
cat > worth.json <<END
{
  "folders": {"office": "office"}, "longest_delay": "0s", "newest_only": true,
  "day_allowance": "100MB", "night_allowance": "100MB",
  "night_starts": "$(date -d '+6 hours' +%H:%M)", "night_ends": "$(date -d '+12 hours' +%H:%M)"
}
END
look() { timeout 60 "$PROGRAM" --config worth.json --depot depot --once 2> log; }
save_all() { head -c 2000000 /dev/urandom | split -a 4 -b 100 - office/; }

mkdir office
save_all
look
save_all
look
[ "$(ls depot/outbox)" = "$(seq -f %010g.parcel 20001 40000)" ]
[ "$(grep -c '^removed ' log)" = 20000 ]

# A pipe with a parcel's name is neither waited for nor removed.
mkfifo depot/outbox/0000000001.parcel
echo again > office/aaaa
look
[ -p depot/outbox/0000000001.parcel ]
[ "$(grep -c '^removed ' log)" = 1 ]
