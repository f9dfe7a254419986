#!/bin/bash
# A booking whose output is lost removes nothing, whatever became of its file meanwhile.
set -e
project=$(cd "$(dirname "$0")/.." && pwd)
cp "$project/examples/spring.json" "$project/examples/results.json" .

# This report is too long for a pipe, so the booking waits for its reader.
python3 - <<'PYTHON'
import json
records = json.load(open("spring.json"))
samples = records["orders"][0]["samples"]
samples += [{**samples[0], "id": f"s{number}"} for number in range(15000)]
json.dump(records, open("big.json", "w"))
PYTHON

book() { "$PROGRAM" "$1" --book 2026-03-10 --save "$2"; }
says_it_saved() {
  grep -qF "the records were saved as \"$1\" but the settlement wasn't printed in full" errors.txt
  test "$(grep -c 'nothing was saved' errors.txt)" = 0
}

# Books onto $1. Its reader takes one line, runs $2 and closes the pipe.
book_and_meanwhile() {
  book big.json "$1" 2> errors.txt | { head -n 1 > /dev/null; eval "$2"; }
  test "${PIPESTATUS[0]}" = 2
  says_it_saved "$1"
}

book big.json booked.json > /dev/null
"$PROGRAM" booked.json --results results.json --save finished.json

book_and_meanwhile replaced.json 'cp finished.json next.json; mv next.json replaced.json'
cmp replaced.json finished.json

book_and_meanwhile edited.json 'echo >> edited.json'
{ cat booked.json; echo; } | cmp - edited.json

book_and_meanwhile renamed.json 'mv renamed.json elsewhere.json'
cmp elsewhere.json booked.json

book_and_meanwhile rebooked.json 'rm rebooked.json; book big.json rebooked.json > /dev/null'
cmp rebooked.json booked.json

mkdir a b
cp spring.json b/new.json
ln -s a current
book_and_meanwhile current/new.json 'ln -sfn b current'
cmp a/new.json booked.json
cmp b/new.json spring.json

[ -w /dev/full ] || { echo "there's no /dev/full" > "$SKIP_FILE"; exit 0; }
book spring.json printed.json > /dev/null
book spring.json unprinted.json > /dev/full 2> errors.txt || code=$?
test "$code" = 2
says_it_saved unprinted.json
cmp unprinted.json printed.json

book big.json unprinted.json > /dev/full 2> errors.txt || again=$?
test "$again" = 2
grep -q 'already exists' errors.txt
cmp unprinted.json printed.json
