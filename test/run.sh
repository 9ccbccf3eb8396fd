#!/bin/sh
# Runs the built program, with its own copy of Python, on real files.
set -e
printf 'name,owner\nXN--PYPAL-4VE.com,Mallory\nxn--strae-oqa.de,Jo\n' > applications.csv
printf 'name,owner\npaypal.com,Ann\n' > existing.csv
printf 'letter,lookalike\na,U+0430\n' > table.csv

status=0
"$PROGRAM" applications.csv existing.csv table.csv > report.txt || status=$?
test "$status" = 1
grep -qxF '  p[а]ypal.com' report.txt
grep -qxF '    FLAGGED: could pass for someone else'"'"'s name' report.txt
grep -qF 'label "xn--strae-oqa" was refused by the codec' report.txt
grep -qxF '        like a (U+0061 Latin), by table line 2' report.txt
