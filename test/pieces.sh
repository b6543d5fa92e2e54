#!/bin/sh
# Sends a large film in pieces, and plays the far end by README.md's steps. The clock can't be moved,
# so the one night's allowance is raised between runs.
set -eu
export TZ=UTC
starts=$(date -d '-1 hour' +%H:%M) ends=$(date -d '+6 hours' +%H:%M)

look() {
  cat > worth.json <<END
{
  "folders": {"office": "office"}, "longest_delay": "0s", "smallest_piece": "1MB",
  "day_allowance": 0, "night_allowance": "$1", "night_starts": "$starts", "night_ends": "$ends"
}
END
  "$PROGRAM" --config worth.json --depot depot --once 2> log
}

field() { printf %s "$header" | sed -n "s/.*\"$1\":\"\{0,1\}\([0-9a-f]*\).*/\1/p"; }
checksum() { sha256sum < "$1" | cut -c 1-64; }

receive() {
  header=$(head -n 1 "$1")
  at=$(field at) from=$(field from)
  if [ -n "$at" ] && [ "$(checksum far)" = "$(field sha256)" ]; then rm -f draft; return; fi
  if [ "${at:-${from:-0}}" = "${from:-0}" ]; then
    head -c "${from:-0}" far > draft
  else
    [ "$(wc -c < draft)" -ge "$at" ]
    truncate -s "$at" draft
  fi

  tail -n +2 "$1" >> draft
  if [ "$(wc -c < draft)" = "$(field size)" ]; then
    [ "$(checksum draft)" = "$(field sha256)" ]
    mv draft far
  fi
}

mkdir office
echo earlier > far
head -c 120000000 /dev/urandom > office/film
copied=$(checksum office/film)
look 50MB
[ "$(wc -c < depot/outbox/0000000001.parcel)" = 45000000 ]
grep -q 'film  75.0 MB .* going in pieces, 45.0 MB of 120.0 MB released' depot/ledger.txt

echo credits >> office/film
look 100MB
for number in 1 2 2; do receive depot/outbox/000000000$number.parcel; done
[ "$(cat far)" = earlier ]

look 150MB
for number in 3 3; do receive depot/outbox/000000000$number.parcel; done
[ "$(checksum far)" = "$copied" ]
[ "$(tail -n +2 depot/outbox/0000000004.parcel)" = credits ]
receive depot/outbox/0000000004.parcel
cmp far office/film
grep -q 'Nothing is waiting' depot/ledger.txt
[ -z "$(ls -A depot/staging)" ]
