#!/bin/sh
# Runs the built program, $PROGRAM, on README.md's examples, with the Python that ships beside it.
set -e
sample="$(dirname "$0")/../sample"

"$PROGRAM" "$sample/episode.fountain" > out
head -n 7 "$sample/report.txt" | diff - out

"$PROGRAM" "$sample/episode.fountain" --pages > out
test "$(grep -c -e '- page [0-9]* -' out)" = 2

code=0
"$PROGRAM" "$sample/episode.fountain" "$sample/schedule.csv" > out || code=$?
test "$code" = 1
diff "$sample/report.txt" out

code=0
"$PROGRAM" --block "$sample/episode5.fountain" "$sample/block.csv" "$sample/episode.fountain" > out || code=$?
test "$code" = 1
diff "$sample/block-report.txt" out
