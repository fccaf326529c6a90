#!/bin/sh
# Tries the built program, $PROGRAM, on the demo's shop.
set -eu

test "$("$PROGRAM" "$(dirname "$0")/../demo" verify)" = "2 machines"
"$PROGRAM" --help | grep -q usage
