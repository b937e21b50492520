#!/bin/sh
# Runs the README's example with the built program, $PROGRAM. It runs in an empty folder.
set -eu
cp -R "$(dirname "$0")/../example" .

# Runs the program, and checks that its output has a line with the text that's given first.
expect() {
  text=$1
  shift
  "$PROGRAM" "$@" > out
  grep -qF -- "$text" out || { echo "$*: expected '$text', but got: $(cat out)"; exit 1; }
}

# Checks that the README shows the text that's piped in, exactly.
shown() {
  text=$(sed 's/^./    &/')
  case $(cat "$(dirname "$0")/../README.md") in
    *"${text:?nothing was printed}"*) ;;
    *) echo "README.md doesn't show: $text"; exit 1 ;;
  esac
}

head -n 5 example/harvest-2026.csv | shown
expect 'Lares: 2 families' families example/families.csv
expect 'Recorded 7 rows' harvest 2025 example/harvest-2025.csv
expect 'Puma Maki' harvest 2026 example/harvest-2026.csv
expect 'Now one variety' join 'Yana Imilla' "Ch'iyar Imilla" --by Huamán --by Mamani
expect '3 at risk, 1 unknown, 1 lost, 1 secure' status
shown < out
expect 'Quispe (Lares) gives 4 Puka Mama to Ccori' fair
if grep -F 'Puma Maki' out; then exit 1; fi

expect 'No reply yet: Condori, Huamán' replies 2026 example/replies-2026.csv
"$PROGRAM" fair | shown
"$PROGRAM" slips | sed -n 1,7p | shown
expect 'Bring 14 Puka Mama: 10 for Mamani (Pisac), 4 for Condori (Pisac)' slips Quispe
expect "Take home 10 Q'ello Runtu from Condori (Pisac)" slips Ccori

"$PROGRAM" fair --csv > gifts.csv
expect 'Recorded 3 gifts' gifts 2026 gifts.csv
expect '0 gifts suggested' fair
expect '2026: Quispe gave Mamani 10 tubers' variety 'Puka Mama'

mkdir elsewhere
expect 'Recorded 6 families' --book elsewhere/book.json families - < example/families.csv
grep -qF Huamán elsewhere/book.json
