#!/bin/sh
# Runs the built program on the README's example, and checks the exit codes that only it can show.
set -eu
example=$(dirname "$0")/../example
set -- "$example/villages.csv" "$example/roads.csv" "$example/officers.csv"

"$PROGRAM" "$@" > report
diff "$example/report.txt" report

# The program's limits have to let it read a file that an option names.
printf 'cooperative\nADOM\nNkabom\n' > list.csv
"$PROGRAM" "$@" --cooperatives list.csv > report
diff "$example/report.txt" report

code=0
"$PROGRAM" "$@" > /dev/full 2> error || code=$?
test "$code" = 3
grep -q 'the output is incomplete' error

# The README's two seasons. The limits have to let the program write the file that --save names.
"$PROGRAM" "$@" --save first.csv > report
diff "$example/report.txt" report
set -- "$example/villages-next.csv" "$example/roads.csv" "$example/officers.csv"
"$PROGRAM" "$@" --current first.csv --max-changes 3 --save second.csv > report
grep -qx 'Old plan: 620 sacks' report
grep -qx 'New plan: 220 sacks' report
test "$(diff first.csv second.csv | grep -c '^>.*,Ama Owusu$')" = 3
"$PROGRAM" "$@" --current first.csv --max-changes 2 --save same.csv > report
cmp first.csv same.csv
"$PROGRAM" "$@" --current first.csv --hold Boako --hold Surano > report
grep -qx 'New plan: 620 sacks' report
grep -qx 'None' report

code=0
"$PROGRAM" "$@" --current first.csv --save first.csv > report 2> error || code=$?
test "$code" = 3
test ! -s report
grep -q 'first.csv: it already exists' error
cmp first.csv same.csv
