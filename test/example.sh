#!/bin/sh
# Runs the built program on the README's example, and checks the exit codes that only it can show.
set -eu
example=$(dirname "$0")/../example
set -- "$example/villages.csv" "$example/roads.csv" "$example/officers.csv"

"$PROGRAM" "$@" > report
diff "$example/report.txt" report

# The program's limits have to let it read a file that an option names.
printf 'cooperative\nADOM\nNkabom\n' > list.csv
"$PROGRAM" "$@" --cooperatives list.csv > report
diff "$example/report.txt" report

code=0
"$PROGRAM" "$@" > /dev/full 2> error || code=$?
test "$code" = 3
grep -q 'the output is incomplete' error
