#!/bin/sh
# Surveys the longest line that the box can address, and checks the printed table from outside.
# Then it waters the line and resumes, at its full length and at half.
set -eu

cat > site <<'END'
stakes 65536
wall 100 101 0.3 1.5 2000
stake 7 20000
stake 40000 90000
stake 65536 loose
END
"$PROGRAM" site > out

# Every Wenner position on 8 levels, in order, and whether it uses a stake that can't be used.
awk 'BEGIN {
  for (level = 1; level <= 8; level++) for (a = 1; a + 3 * level <= 65536; a++) {
    is_bad = a + 3 * level == 65536 || (a <= 40000 && a + 3 * level >= 40000 && (40000 - a) % level == 0)
    print level, a, a + 3 * level, a + level, a + 2 * level, is_bad ? "omitted" : "read"
  }
}' > expected
awk 'NR > 1 && NF == 0 { exit } NR > 1 { print $1, $2, $3, $4, $5, $7 == "omitted:" ? "omitted" : "read" }' out > listed
cmp expected listed

test "$(grep '^  stake [0-9]*:' out | cut -d: -f1 | tr -d ' \n')" = stake7stake40000stake65536
grep -q 'of which 0:00:[0-9]* was waiting' out

"$PROGRAM" site --save line.csv | cmp - out
awk -F, 'NR > 1 { print $2, $3, $4, $5, $6, $11 == "" ? "omitted" : "read" }' line.csv | cmp - expected

# The rows come back in reverse, and those that had readings don't change.
cp line.csv before.csv
awk '{ rows[NR] = $0 } END { print rows[1]; for (n = NR; n > 1; n--) print rows[n] }' before.csv > line.csv
grep -v '^stake ' site > watered
"$PROGRAM" watered --resume line.csv > out
grep -q '^524180 planned, 524140 kept, 40 read, 0 omitted' out
paste -d, before.csv line.csv | awk -F, '
  $24 == "" { exit 1 }
  { for (n = 1; n <= ($11 == "" ? 6 : 13); n++) if ($n "" != $(n + 13) "") exit 1 }'

# With half the line pulled up, the report is that of a file without those rows, and one more line.
sed 's/^stakes .*/stakes 32768/' watered > half
awk -F, 'NR == 1 || $4 <= 32768' before.csv > trimmed.csv
cp before.csv short.csv
"$PROGRAM" half --resume trimmed.csv > expected
"$PROGRAM" half --resume short.csv > out
grep -qx "Passed over 262144 of the file's rows, beyond stake 32768." out
grep -v '^Passed over' out | cmp - expected

# Their omissions are dropped, and their readings stay.
awk -F, 'NR > 1 && $4 > 32768 && $11 != ""' before.csv | cat trimmed.csv - | cmp - short.csv
