#!/bin/sh
# Runs the built watcher with real inotify, locks and signals, and plays the far end.
set -eu
export LC_ALL=C

fail() { echo "$1"; cat log depot/ledger.txt; exit 1; }

# Waits up to a minute for a command to succeed.
eventually() {
  for _ in $(seq 600); do
    if "$@" 2> /dev/null; then return; fi
    sleep 0.1
  done
  fail "never true: $*"
}

start() {
  "$PROGRAM" --config worth.json --depot depot 2>> log &
  watcher=$!
}

# Applies the parcels in the outbox, as README.md describes, and moves them to sent/.
send() {
  for parcel in depot/outbox/*.parcel; do
    [ -e "$parcel" ] || continue
    header=$(head -n 1 "$parcel")
    file=far/$(printf %s "$header" | sed 's/^{"file":"\([^"]*\)".*/\1/')
    from=$(printf %s "$header" | sed -n 's/.*"from":\([0-9]*\).*/\1/p')
    mkdir -p "$(dirname "$file")"
    truncate -s "${from:-0}" "$file"
    tail -n +2 "$parcel" >> "$file"
    case $header in
      *"\"sha256\":\"$(sha256sum < "$file" | cut -c 1-64)\""*) mv "$parcel" sent ;;
      *) echo "$parcel doesn't match its checksum"; exit 1 ;;
    esac
  done
}

has_arrived() { send; cmp -s "$1" "far/$1"; }

# The night is hours away, so the whole test is in one day period.
export TZ=UTC
cat > worth.json <<END
{
  "folders": {"office": "office", "yards": "yards"},
  "day_allowance": "1MB", "night_allowance": "2MB",
  "night_starts": "$(date -d '+6 hours' +%H:%M)", "night_ends": "$(date -d '+12 hours' +%H:%M)",
  "longest_delay": "2s"
}
END
mkdir office real-yards sent
ln -s real-yards yards
echo secret > outside
ln -s ../outside office/link
mkfifo office/pipe
trap 'kill -KILL $watcher 2> /dev/null || true' EXIT
start

# A log that's held open, in a new folder, only sends its ending.
mkdir -p yards/bore/north
exec 3>> yards/bore/north/levels.csv
head -c 300000 /dev/urandom >&3
eventually has_arrived yards/bore/north/levels.csv
echo more >&3
eventually has_arrived yards/bore/north/levels.csv
exec 3>&-
grep -q 'released the ending of' log || fail "no ending was sent"

# An editor saves by renaming a temporary file.
echo draft > office/letter.tmp
mv office/letter.tmp office/letter
eventually has_arrived office/letter

code=0
"$PROGRAM" --config worth.json --depot depot --once 2> /dev/null || code=$?
[ $code = 2 ] || fail "a second watcher exited with $code"

# A kill doesn't renew the allowance. An edit meanwhile is found, though it keeps the size and time.
kill -KILL $watcher
wait $watcher || true
touch -r office/letter stamp
echo final > office/letter
touch -r stamp office/letter
head -c 800000 /dev/urandom > big
mv big office/big
start
eventually has_arrived office/letter
eventually grep -q 'office/big .*OVERDUE  not enough is left' depot/ledger.txt

# A name needn't be UTF-8, or on one line.
echo odd > "office/$(printf 'a\377\nb')"
eventually grep -qx odd -r depot/outbox

kill -TERM $watcher
wait $watcher || fail "SIGTERM didn't stop it cleanly"
[ "$(cat sent/* depot/outbox/* | wc -c)" -le 1000000 ] || fail "the allowance was exceeded"
[ "$(ls far/office)" = letter ] || fail "something else was sent: $(ls far/office)"
