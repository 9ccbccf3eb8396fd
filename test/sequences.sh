#!/bin/sh
# A large run with sequences ends, and its chains are whole: 20,000 letters that each have one,
# 20,000 spellings of one name, and two names of 200,000 letters that are each a single piece.
set -e
python3 - <<'PYTHON'
def write(path, header, rows):
    with open(path, "w", encoding="utf-8") as file:
        file.write("\n".join([header, *rows]) + "\n")

han = [chr(0x4E00 + n) for n in range(20_000)]
write("table.csv", "letter,lookalike", ["w,vv", "m,rn", *(f"{letter},rn" for letter in han)])
write("existing.csv", "name,owner", ["mail.com,Ann", "v" + "w" * 200_000 + ".com,Ann"])
write("applications.csv", "name,owner", [
    *(f"{letter}ail.com,Bob" for letter in han),
    "w" * 200_000 + "v.com,Bob",
])
PYTHON

status=0
timeout 60 "$PROGRAM" applications.csv existing.csv table.csv > report.txt || status=$?
test "$status" = 1
cat > expected.txt <<'SUMMARY'
Compared 20,001 applications and 2 existing names. Of the applications:
 20,000 FLAGGED: could pass for someone else's name
      1 NEEDS REVIEW: not cleared, and not accused
SUMMARY
head -n 3 report.txt | cmp - expected.txt
test "$(grep -c '^      letter 1 is .*, in place of m$' report.txt)" = 20000
test "$(grep -c '^        rn .* is like m .* line 3$' report.txt)" = 20000
test "$(grep -c '^      letters 1-200001 are ww' report.txt)" = 1
test "$(grep -c ', by table line 2$' report.txt)" = 400000
