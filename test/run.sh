#!/bin/sh
# Tries the built program, $PROGRAM, on real files. It runs in an empty folder.
set -eu

printf 'family,valley,altitude\nQuispe,Lares,3900\n' > families.csv
"$PROGRAM" families families.csv | grep -qF 'Lares: 1 family'
grep -qF Quispe potatoes.json
"$PROGRAM" --book other.json families - < families.csv > /dev/null
cmp potatoes.json other.json
