#!/bin/sh
# A large run ends, and counts right: 100,000 existing names, a group of 20,000 applications, a
# chain of 5,000 rows, a label of a million letters, and a name under a million marks and invisibles.
set -e
python3 - <<'PYTHON'
def write(path, header, rows):
    with open(path, "w", encoding="utf-8") as file:
        file.write("\n".join([header, *rows]) + "\n")

han = [chr(0x4E00 + n) for n in range(20_000)]
write("table.csv", "letter,lookalike", ["l,1", *(f"{han[n]},{han[n + 1]}" for n in range(5_000))])
write("existing.csv", "name,owner", [
    f"{han[0]}.com,Ann",
    "mall" + "\u0332\u2064\u17d2\u2064" * 250_000 + ".com,Ann",
    *(f"name{n}.com,o{n}" for n in range(99_998)),
])
write("applications.csv", "name,owner", [
    *(f"{n:015b}.net,Bob".replace("0", "l") for n in range(20_000)),
    f"{han[5_000]}.com,Bob",
    "".join(han) * 50 + ".com,Bob",
    "ma11.com,Bob",
])
PYTHON

status=0
"$PROGRAM" applications.csv existing.csv table.csv > report.txt || status=$?
test "$status" = 1
cat > expected.txt <<'SUMMARY'
Compared 20,003 applications and 100,000 existing names. Of the applications:
      1 FLAGGED: could pass for someone else's name
      2 NEEDS REVIEW: not cleared, and not accused
 20,000 clear: only resembles its owner's names
      0 clear: resembles no other name
SUMMARY
head -n 5 report.txt | cmp - expected.txt
test "$(grep -c 'Han), by table line' report.txt)" = 5000

# The brief report gives the same verdicts, beside each row of the applications as it's written.
status=0
"$PROGRAM" applications.csv existing.csv table.csv --brief > brief.txt || status=$?
test "$status" = 1
{ seq 20000 | sed 's/.*/clear/'; printf 'flagged\nreview\nreview\n'; } > verdicts.txt
seq 2 20004 > lines.txt
tail -n +2 applications.csv | tr , '\t' | paste verdicts.txt lines.txt - | cmp - brief.txt
