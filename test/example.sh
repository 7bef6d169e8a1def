#!/bin/sh
# Runs the built program, $PROGRAM, on the larger example that README.md links to.
set -e
examples="$(dirname "$0")/../examples"

"$PROGRAM" "$examples/routers.json" > printed
diff "$examples/routers.txt" printed

"$PROGRAM" --json - < "$examples/routers.json" > printed
grep -qF '"payment": 22873.00' printed

# An answer that couldn't be written mustn't look like one that was.
if [ -c /dev/full ]; then
  status=0
  "$PROGRAM" "$examples/routers.json" > /dev/full 2> complaint || status=$?
  [ "$status" -eq 3 ]
  grep -qF 'the output is incomplete' complaint
fi
