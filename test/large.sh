#!/bin/sh
# Runs every command on a very large association: 400 families, each with 60 of 3,000 names, for
# YEARS harvests. It runs in an empty folder.
set -eu
years=${YEARS:-10}

awk 'BEGIN {
  print "family,valley,altitude"
  for (f = 0; f < 400; f++) print "Family " f ",Valley " f % 12 "," 3200 + f * 37 % 1200
}' | "$PROGRAM" families - > /dev/null

# Everyone grows the first 20 names. Each of the others is grown in just one valley.
for year in $(seq $((2025 - years)) 2024); do
  awk -v year="$year" 'BEGIN {
    split("good fair poor frost", fared)
    print "family,variety,tubers,offered,fared,tip"
    for (f = 0; f < 400; f++) for (i = 0; i < 60; i++) {
      name = i < 20 ? i : 20 + f % 12 * 248 + (int(f / 12) * 40 + i) % 248
      tubers = 20 + (2024 - year) * 15 + (f + i) % 9
      print "Family " f ",Papa " name "," tubers ",8," fared[1 + (f + i + year) % 4] ",Tip " f % 7
    }
  }' > harvest.csv
  "$PROGRAM" harvest "$year" harvest.csv > /dev/null
done

"$PROGRAM" join 'Papa 0' 'Papa 1' --by 'Family 0' --by 'Family 1' > /dev/null
"$PROGRAM" private 'Family 0' 'Papa 40' > /dev/null
"$PROGRAM" status > status.txt
grep -qF '2995 at risk, 0 unknown, 0 lost, 0 secure' status.txt
"$PROGRAM" variety 'Papa 0' > /dev/null
"$PROGRAM" fair > list.txt
grep -qF '5,952 gifts suggested' list.txt

# A sixth of the families stay home, and the others have room for 0 to 19 varieties. This has its own
# copy of the book, so that the full fair below goes ahead.
cp potatoes.json replied.json
awk 'BEGIN {
  print "family,coming,room"
  for (f = 0; f < 400; f++) print "Family " f "," (f % 12 == 0 || f % 11 == 0 ? "no" : "yes") "," f % 20
}' | "$PROGRAM" --book replied.json replies 2024 - | grep -qF 'Recorded 400 replies'
"$PROGRAM" --book replied.json fair > list.txt
grep -qF "Only families that aren't coming can spare:" list.txt
"$PROGRAM" --book replied.json slips > slips.txt

# The list and the slips have the same gifts, as "giver receiver name tubers".
sed -n 's/^  Family \([0-9]*\) .* gives \([0-9]*\) Papa \([0-9]*\) to Family \([0-9]*\) .*/\1 \4 \3 \2/p' \
  list.txt | sort > listed.txt
awk '/^Family/ { f = $2 } /^  Take home/ { print $8, f, $5, $3 }' slips.txt | sort | cmp - listed.txt
awk '/^Family/ { f = $2 } /^  Bring/ { for (i = 5; i < NF; i += 6) print f, $(i + 3), $4 + 0, $i }' \
  slips.txt | sort | cmp - listed.txt

# There's seed for every place, so each family that comes gets exactly its room.
awk 'function is_home(f) { return f % 12 == 0 || f % 11 == 0 }
  is_home($1) { exit 1 }
  { taken[$2]++ }
  END { for (f = 0; f < 400; f++) if (taken[f] != (is_home(f) ? 0 : f % 20)) exit 1 }' listed.txt

# Every family gives away all that it has of every name but one, in a copy of the book.
# That's accepted, but the same sheet with far too large a last gift isn't.
cp potatoes.json given.json
awk -F, 'NR == 1 { print "from,to,variety,tubers"; next }
  $2 != "Papa 1" { print $1 ",Family " (substr($1, 8) + 12) % 396 "," $2 "," $3 }' harvest.csv > all.csv
sed '$s/[0-9]*$/999/' all.csv > mistyped.csv
if "$PROGRAM" --book given.json gifts 2024 mistyped.csv 2> refusal.txt; then exit 1; fi
grep -q "Family 399's gifts of Papa [0-9]* come to 999" refusal.txt
cmp potatoes.json given.json
"$PROGRAM" --book given.json gifts 2024 all.csv | grep -qF 'Recorded 23,600 gifts'

# Once the full fair's gifts are made, no variety is left in one valley, and nobody is asked again.
"$PROGRAM" fair --csv > gifts.csv
"$PROGRAM" gifts 2024 gifts.csv | grep -qF 'Recorded 5,952 gifts'
"$PROGRAM" status > status.txt
if grep -F 'known only in' status.txt; then exit 1; fi
"$PROGRAM" fair > list.txt
grep -qF ': 0 gifts suggested' list.txt

# Every variety is still dwindling, so each has a line of growers, which the last harvest and the
# gifts decide. Family 0 keeps Papa 40 private.
awk -F, 'FNR == 1 { next }
  FILENAME == "harvest.csv" { has[($2 == "Papa 1" ? "Papa 0" : $2) "," $1] += $3; next }
  { has[$3 "," $1] -= $4; has[$3 "," $2] += $4 }
  END { for (key in has) if (has[key] > 0 && key != "Papa 40,Family 0") print key "," has[key] }' \
  harvest.csv gifts.csv | LC_ALL=C sort -t, -k1,1 -k3,3nr -k2,2 | awk -F, '
  ++count[$1] <= 3 { named[$1] = named[$1] (count[$1] > 1 ? ", " : "") $2 " (Valley " substr($2, 8) % 12 ")" }
  END {
    for (name in count) print "  " name (name == "Papa 0" ? " = Papa 1" : "") ": " named[name] \
      (count[name] > 3 ? " and " count[name] - 3 " more" : "")
  }' | sort > growers.txt
sed 1,3d list.txt | sort | cmp - growers.txt

"$PROGRAM" split 'Papa 0' 'Papa 1' > /dev/null
"$PROGRAM" share 'Family 0' 'Papa 40' > /dev/null
"$PROGRAM" forget harvest 2024 'Family 0' 'Papa 0' > /dev/null
