#!/bin/sh
# Runs the built program, $PROGRAM, on the example that README.md shows.
set -e
examples="$(dirname "$0")/../examples"

"$PROGRAM" "$examples/routers.json" > printed
diff "$examples/routers.txt" printed

"$PROGRAM" --json - < "$examples/routers.json" > printed
grep -qF '"payment": 22873.00' printed
