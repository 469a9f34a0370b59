#!/bin/sh
# Checks a very deep dependency file with the built program, $PROGRAM.
set -eu

# chain LAST_NEEDS: 200,000 drivers that each need the next.
chain() {
  awk -v last="$1" 'BEGIN {
    print "{\"drivers\": ["
    for (i = 1; i < 200000; i++)
      printf "{\"name\": \"d%d\", \"run\": [\"sim\"], \"needs\": [\"d%d\"]},\n", i, i + 1
    printf "{\"name\": \"d200000\", \"run\": [\"sim\"], \"needs\": [%s]}]}\n", last
  }'
}

chain '' > rig.json
"$PROGRAM" check rig.json > order
seq -f 'd%.0f' 200000 -1 1 | cmp - order

chain '"d1"' > rig.json
code=0
"$PROGRAM" check rig.json 2> errors || code=$?
test "$code" = 2
grep -q "there's a cycle: d1 needs d2 needs" errors
