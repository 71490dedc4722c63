#!/bin/sh
# Grows a small study with the built program, $PROGRAM. It runs in an empty folder.
set -e

echo '{"steps": 1, "mass": {"$vary": [0.5, 2]}}' > study.json
"$PROGRAM" --dry-run study.json runs
test ! -e runs
"$PROGRAM" study.json runs

echo '{"mass": {"$vary": [3, 5e-1]}, "steps": 1.0}' > study.json
"$PROGRAM" study.json runs > printed
diff - printed <<END
file           mass
run-0003.json  3
END
diff - runs/runs.csv <<END
run,file,batch,in_study,mass
1,run-0001.json,1,yes,0.5
2,run-0002.json,1,no,2
3,run-0003.json,2,yes,3
END

# Commands that run at once don't share a number, or write a run twice.
for mass in 4 5 6 7; do
  echo '{"steps": 1, "mass": {"$vary": [8, '$mass']}}' > "study-$mass.json"
  "$PROGRAM" "study-$mass.json" runs > "printed-$mass" &
done
wait
test "$(cat printed-* | grep -c '^run-')" -eq 5
test "$(cat runs/run-*.json | grep mass | sort -u | wc -l)" -eq 8
test ! -e runs/run-0009.json

# Other users can take the lock, whatever the umask of the one who made it.
(umask 077 && "$PROGRAM" study-4.json shared)
ls -l shared/runs.lock | grep -q '^-rw-rw-rw-'

echo '{"mass": {"$vary": []}}' > study.json
code=0
"$PROGRAM" study.json runs || code=$?
test "$code" -eq 1

# A misspelled default leaves no folder behind.
echo '{"$defaults": {"mas": 1}, "mass": 2}' > study.json
code=0
"$PROGRAM" study.json misspelled/runs || code=$?
test "$code" -eq 1
test ! -e misspelled

# A list that's a link is neither followed nor taken for a missing one.
mkdir linked
ln -s ../runs/runs.json linked/runs.json
code=0
"$PROGRAM" study-4.json linked 2> complaint || code=$?
test "$code" -eq 3
grep -q "linked/runs.json: it's a symbolic link" complaint

# A failed print says that runs were written, unless it's a dry run. With none, nothing can fail.
print_to_full_disk() { "$PROGRAM" "$@" study-4.json unprinted > /dev/full || echo "exit $?"; }
{ print_to_full_disk --dry-run; print_to_full_disk; print_to_full_disk; } > complaint 2>&1
diff - complaint <<END
sweep: standard output: the disk is full
exit 3
sweep: standard output: the disk is full
sweep: 2 new runs were written, but printing failed: see batch 1 in unprinted/runs.csv
exit 3
2 runs: 0 new, 2 earlier
END
