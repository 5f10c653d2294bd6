#!/bin/sh
# A quote that can't be written has to exit with 3, so that nobody takes no output for no offers.
set -eu

[ -w /dev/full ] || { echo "there's no /dev/full" > "$SKIP_FILE"; exit 0; }

code=0
"$PROGRAM" "$(dirname "$0")/../examples/shop.json" mug --to london > /dev/full 2> err || code=$?
[ "$code" -eq 3 ]
grep -q '^arrive-by: output was lost' err
