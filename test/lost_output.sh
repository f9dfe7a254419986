#!/bin/sh
# A settlement that couldn't be written must not look like a success.
[ -w /dev/full ] || { echo "there's no /dev/full" > "$SKIP_FILE"; exit 0; }

cat > records.json <<'JSON'
{"contract": {"min_concentration": 2, "min_integrity": 7, "max_runs_per_sample": 3},
 "recipes": {}, "orders": [], "runs": []}
JSON

"$PROGRAM" records.json > /dev/full 2> errors.txt
test $? = 2 && grep -q 'output was lost' errors.txt
