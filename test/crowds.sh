#!/bin/sh
# A crowd of names with one shape takes time in proportion to its size. A run takes about a second,
# and would take minutes if each name were compared with all the others.
set -e
echo 'letter,lookalike' > table.csv
echo 'name,owner' > existing.csv
{ echo 'name,owner'; yes 'ss,Bob' | head -n 60000; yes 'ß,Bob' | head -n 60000; } > applications.csv

status=0
timeout 30 "$PROGRAM" applications.csv existing.csv table.csv > report.txt || status=$?
test "$status" = 1
