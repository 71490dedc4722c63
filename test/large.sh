#!/bin/sh
# Runs large studies through the built program, $PROGRAM. It runs in an empty folder.
set -e

vary() { echo '{"$vary": ['"$(seq -s, "$1")"']}'; }
study() { echo "{\"angle\": $(vary 20), \"mass\": $(vary 50), \"speed\": $(vary "$1")}"; }

study 20 > study.json
"$PROGRAM" study.json runs > printed
study 21 > study.json
"$PROGRAM" study.json runs > printed 2> summary
echo '21,000 runs: 1,000 new, 20,000 earlier' | diff - summary
test "$(ls runs | grep -c '^run-')" -eq 21000
test "$(cut -d, -f5- runs/runs.csv | sort -u | wc -l)" -eq 21001

# A new parameter with a default repeats none of those runs.
study 21 | sed 's/^{/{"$defaults": {"gas.fraction": 0}, "gas": {"fraction": {"$vary": [0, 0.2]}}, /' \
  > study.json
"$PROGRAM" study.json runs > printed 2> summary
echo '42,000 runs: 21,000 new, 21,000 earlier' | diff - summary
test "$(cut -d, -f5- runs/runs.csv | sort -u | wc -l)" -eq 42001

# If unchosen alternatives were expanded and then merged, this would take 10^100 steps.
models=$(for model in $(seq 100); do echo "\"m$model\": {\"scale\": $(vary 10)},"; done)
echo '{"model": {"$choose": {'"$models"'}}}' > models.json
"$PROGRAM" models.json models > printed 2> summary
echo '1,000 runs: 1,000 new, 0 earlier' | diff - summary

# Of a rule's 100,000 values, the study has 10.
echo '{"a": '"$(vary 1000)"', "b": '"$(vary 100)"',
  "$exclude": [{"a": {"$in": ['"$(seq -s, 991 100990)"']}}]}' > listed.json
"$PROGRAM" --dry-run listed.json listed > printed 2> warnings
{
  seq 1001 100990 | sed 's/^/sweep: warning: $exclude[0]: a is never /'
  echo '99,000 runs: 99,000 new, 0 earlier; 1,000 excluded (dry run: nothing was written)'
} | cmp - warnings

# Rounding tells 42,000 runs apart as before, though one digit makes most of their numbers equal.
cp runs/runs.json listed-runs
cp runs/runs.csv full.csv
"$PROGRAM" --digits 1 study.json runs > printed 2> summary
echo '42,000 runs: 0 new, 42,000 earlier' | diff - summary
cmp listed-runs runs/runs.json
test "$(cut -d, -f5- runs/runs.csv | sort -u | wc -l)" -eq 42001

# Every one of 100,000 long numbers is rounded, since no two become equal.
echo '{"a": {"$vary": ['"$(seq -s, -f '%.0f.4999999999999999999' 100000)"']}}' > long.json
"$PROGRAM" --dry-run --digits 7 long.json long 2> summary | awk 'NR > 1 { print $2 }' > printed
seq -f '%.0f.5' 100000 | cmp - printed

# One cell at the very end of 42,000 rows is enough to keep the table from being overwritten.
sed '$s/$/,merger/' full.csv > edited.csv
cp edited.csv runs/runs.csv
code=0
"$PROGRAM" study.json runs > printed 2> complaint || code=$?
test "$code" -eq 1
grep -q 'runs/runs.csv: the row on line 42001 has more cells' complaint
cmp edited.csv runs/runs.csv
