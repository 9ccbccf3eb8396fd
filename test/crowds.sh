#!/bin/sh
# A crowd of names with one shape takes time in proportion to its size, whoever owns them and
# whichever file they're in. A run takes a second or two, and would take minutes if each name were
# compared with all the others.
set -e

# In an owner, & stands for the row's number.
rows() { seq 60000 | sed "s/.*/$1,$2/"; }

echo 'letter,lookalike' > table.csv
for sound_owner in 'Bob' 'Bob&'; do
  for doubtful_owner in 'Bob' 'Bob&'; do
    for doubtful_file in applications.csv existing.csv; do
      echo "ss by $sound_owner, and ß by $doubtful_owner in $doubtful_file"
      echo 'name,owner' | tee applications.csv > existing.csv
      rows ss "$sound_owner" >> applications.csv
      rows ß "$doubtful_owner" >> "$doubtful_file"

      status=0
      timeout 30 "$PROGRAM" applications.csv existing.csv table.csv > report.txt || status=$?
      test "$status" -le 1
      head -n 1 report.txt | grep -qE '^Compared (120,000 .* 0|60,000 .* 60,000) existing'
    done
  done
done
