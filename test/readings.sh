#!/bin/sh
# A crowd under review is tied to one name of a million letters, which isn't read again for each.
set -e
echo 'letter,lookalike' > table.csv
python3 -X utf8 -c 'print("name,owner\nss" + "\u2064" * 1_000_000 + ",Ann")' > existing.csv
{ echo 'name,owner'; seq 60000 | sed 's/.*/ß,Bob/'; } > applications.csv
status=0
timeout 30 "$PROGRAM" applications.csv existing.csv table.csv > report.txt || status=$?
test "$status" = 1
test "$(grep -c 'looks like another reading of the existing name on line 2$' report.txt)" = 60000
