#!/bin/sh
# Tests the output and exit codes of the built program, $PROGRAM. It runs in an empty folder.
set -eu
export TZ=UTC

cat > door.txt <<END
2027-01-08T11:00:00Z motion still
2027-01-08T12:00:00Z motion moving
2027-01-08T12:00:01.00Z inner break
2027-01-08T12:00:01.02Z outer break
2027-01-08T12:00:01.04Z inner clear
2027-01-08T12:00:01.06Z outer clear
END

"$PROGRAM" --capacity 12 door.txt > out
grep -F '12:00:01.060 UTC  removed 1 exit  too quick for a person' out
cat door.txt | "$PROGRAM" --capacity 12 | diff out -

code=0
"$PROGRAM" --capacity 12 missing 2> err || code=$?
test "$code" = 2
grep -F 'no such file or folder' err

code=0
"$PROGRAM" --capacity 12 door.txt > /dev/full 2> err || code=$?
test "$code" = 3
grep -F 'the report is incomplete' err

# The report has to be longer than a pipe can hold, which may grow to 1 MB.
for _ in $(seq 30000); do
  printf '2027-01-08T12:01:00Z %s\n' 'inner break' 'outer break' 'inner clear' 'outer clear'
done >> door.txt
{ "$PROGRAM" --capacity 12 door.txt 2> err || echo $? > code; } | head -n 1
test "$(cat code)" = 141
test ! -s err
