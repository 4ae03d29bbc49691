#!/bin/sh
# Runs the built program on the largest map, with all 26 groups.
set -e

square() { printf '{"column":%d,"row":%d}' "$1" "$2"; }

# Writes a plaza whose areas are $1 by $2 squares, with a window on each square of $3 rows.
plaza() {
  printf '{"extent":{"columns":100,"rows":100},"street_noise":30,"groups":['
  for group in $(seq 0 25); do
    column=$((group % 6 * 16)) row=$((group / 6 * 20))
    [ "$group" = 0 ] || printf ,
    printf '{"margin":1,"area":{"north_west":%s,"south_east":%s},' \
      "$(square $column $row)" "$(square $((column + $1 - 1)) $((row + $2 - 1)))"
    printf '"speaker":{"square":%s,"heading":"south"}}' "$(square $((column + $1 / 2)) $row)"
  done
  printf '],"windows":['
  separator=
  for row in $(seq 0 99); do
    [ $((row % 20)) -ge $((20 - $3)) ] || continue
    for column in $(seq 0 99); do
      printf '%s{"limit":30,"square":{"column":%d,"row":%d}}' "$separator" "$column" "$row"
      separator=,
    done
  done
  printf ']}'
}

expect_conflict() {
  code=0
  "$PROGRAM" "$1" --print > out.txt 2> errors.txt || code=$?
  [ "$code" = 1 ]
  [ ! -s out.txt ]
  grep -q "$2" errors.txt
}

plaza 5 5 0 > roomy.json
"$PROGRAM" roomy.json --print > out.txt
grep -q 'Z↓' out.txt
grep -q '^    140  *150 .* 190$' out.txt

plaza 15 19 0 > packed.json
expect_conflict packed.json 'drown each other out'

plaza 16 20 0 > touching.json
expect_conflict touching.json '^The areas of Y and Z touch'

plaza 5 5 15 > windows.json
expect_conflict windows.json '^Window [0-9]* gets'

# With names for all, and windows that allow the music. Only the last strip has room for a window's
# label, and for one in each row. The rest are listed under their strips.
sed 's/"limit":30/"name":"Inn","limit":80/g; s/"margin"/"name":"Bo","margin"/g' windows.json > named.json
"$PROGRAM" named.json --print > out.txt
grep -q '^  0 a.*  A Bo$' out.txt
grep -q '##  #7471 Inn$' out.txt
[ "$(grep -c '  #[0-9]* Inn$' out.txt)" = 75 ]
[ "$(grep -c '^Also on this map:$' out.txt)" = 3 ]
sed -n '/^    0  *10 /,/^A→ speaker/p' out.txt | grep -o -e '#[0-9]* Inn' -e '[A-Z] Bo' > labels.txt
[ "$(wc -l < labels.txt)" = 7526 ]
[ "$(sort -u labels.txt | wc -l)" = 7526 ]
