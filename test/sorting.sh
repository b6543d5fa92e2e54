#!/bin/sh
# Runs the built program on 20,000 waiting photos, while five a second are being moved away.
set -eu
export TZ=UTC LC_ALL=C
cat > worth.json <<END
{
  "folders": {"office": "office"}, "longest_delay": "0s",
  "day_allowance": "200MB", "night_allowance": "200MB",
  "night_starts": "$(date -d '+6 hours' +%H:%M)", "night_ends": "$(date -d '+12 hours' +%H:%M)",
  "rules": [{"files": "order.txt", "importance": "high"}]
}
END
fail() { echo "$1"; exit 1; }

mkdir office archive
head -c 100000000 /dev/urandom | split -a 4 -b 5000 - office/
ls office | shuf -n 300 > moved
echo "40 t lick blocks" > office/order.txt
ls office | grep -vxFf moved > untouched

while read -r name; do mv "office/$name" archive; sleep 0.2; done < moved &
mover=$!
trap 'kill $mover 2> /dev/null || true' EXIT
"$PROGRAM" --config worth.json --depot depot --once 2> log

[ "$(ls archive | wc -l)" -lt 290 ] || fail "the run lasted as long as the moving"
grep -q office/order.txt depot/outbox/0000000001.parcel || fail "the order wasn't first"
find depot/outbox -type f -exec head -qn 1 {} + | cut -d '"' -f 4 | cut -d / -f 2 | sort > sent
[ -z "$(comm -23 untouched sent)" ] || fail "an untouched photo didn't go"
grep -q 'Nothing is waiting' depot/ledger.txt || fail "the ledger lists a photo that has gone"
