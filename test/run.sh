#!/bin/sh
# Runs the built program, $PROGRAM, on the demo's shop, with real sockets, files and signals.
set -eu

demo=$(dirname "$0")/../demo
mkdir shop
sed "s/:8701/:$PORT/" "$demo/shop.json" > shop/shop.json
cp "$demo/bookings.json" shop
test "$("$PROGRAM" shop verify)" = "2 machines"

python3 "$demo/gateway.py" "$PORT" 120 &
gateway=$!
timeout 120 "$PROGRAM" shop run 2> log &
keeper=$!
trap 'kill $gateway $keeper 2> /dev/null || true' EXIT

# Waits for a line of the board to match the pattern.
await() {
  for _ in $(seq 400); do
    if "$PROGRAM" shop board | grep -q "$1"; then return; fi
    sleep 0.1
  done
  echo "the board never showed: $1"
  "$PROGRAM" shop board
  cat log
  exit 1
}

set_status() {
  python3 -c 'import sys, urllib.request as r; r.urlopen(sys.argv[1], sys.argv[2].encode(), 10)' \
    "http://127.0.0.1:$PORT/mill-1/set" "$1"
}

await 'mill-2 *warming.*stage 2/3'
"$PROGRAM" shop hold mill-2
await 'mill-2 *cold.*warm-up (stage 2/3 of long) *on hold'
"$PROGRAM" shop release mill-2
await 'mill-1 *ready'
await 'mill-2 *ready'

set_status '{"in_use": true, "spindle_rpm": 4000, "odometers_mm": {"X": 600000, "Y": 451000}}'
await 'mill-1 *in use.*no oil grant'
set_status '{"oil_grant": "job-1"}'
await 'mill-1 *in use.*oil X (600 of 400 m) *next pulse in'
await 'mill-1 *in use.*now *- *-$'

kill -TERM $keeper
wait $keeper
test "$(grep -c 'was confirmed by pressure' log)" = 6
test "$(grep -c 'mill-2: starting stage 1/3' log)" = 1
test "$(grep -c 'mill-2: starting stage 2/3' log)" = 2

# A ledger that's a link to a missing file is unreadable.
ln -sf gone shop/state/mill-2.ledger
timeout 120 "$PROGRAM" shop run 2> log &
keeper=$!
await "mill-2 *unknown.*now.*the ledger of mill-2 can't be read"
kill -TERM $keeper
wait $keeper
test "$(grep -c 'mill-2: starting' log)" = 0
test "$(readlink shop/state/mill-2.ledger)" = gone
test ! -e shop/state/gone
