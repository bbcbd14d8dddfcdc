#!/bin/sh
# Stores 8 million passes over a million cells, and checks the totals and how little a query reads.
set -eu

check() {
  [ "$1" = "$2" ] || { echo "expected '$2', but got '$1'"; exit 1; }
}

# Four runs cover the site, except that the last one misses the row at y = 17.
awk 'BEGIN {
  for (run = 1; run <= 4; run++)
    for (y = -500; y < 500; y++)
      for (x = -500; x < 500; x++)
        if (run < 4 || y != 17) print x, y, run
}' > log

"$PROGRAM" site init
cp log site/000001.run  # The user's own file has the store's first name.
for shift in mon tue; do
  "$PROGRAM" site record $shift log
  check "$("$PROGRAM" site record $shift log)" "$shift: 0 new, 3999000 repeated, 3999000 in the shift"
  "$PROGRAM" site seal $shift
done
check "$("$PROGRAM" site merge)" 'nothing to merge'
check "$("$PROGRAM" site seal mon)" 'mon: sealed with 3999000 passes'

"$PROGRAM" site query -500 -500 499 499 --need 8 > report
check "$(grep -c ' 8 ok$' report)" 999000
check "$(grep -c ' 17 6 needs 2$' report)" 1000
check "$(tail -n 1 report)" '1000 of 1000000 cells short of 8 passes'

# Most of the store's keys lie between the corners of this square, which spans the origin.
"$PROGRAM" site query -2 -2 1 1 --need 8 --show summary --stats > report 2> stats
check "$(cat report)" '0 of 16 cells short of 8 passes'
read -r _ blocks_read _ block_count _ < stats
check "$block_count" 7811
[ "$blocks_read" -le 8 ] || { echo "four runs of keys took $blocks_read blocks"; exit 1; }

# A road five cells wide slants across a million rows, and so across the whole site.
echo 'outline -500000 -500000 -499996 -500000 500000 499996 499996 499996' > road
check "$("$PROGRAM" site area road road)" 'road: 4999985 cells'
"$PROGRAM" site check road --need 8 --show patches --stats > report 2> stats
check "$(cat report)" '-500000 -500000 -497 -501 2497500 needs 8
500 496 500000 499996 2497495 needs 8
17 17 21 17 5 needs 2
4995000 of 4999985 cells short of 8 passes'
read -r _ blocks_read _ < stats
[ "$blocks_read" -le 300 ] || { echo "the road took $blocks_read blocks"; exit 1; }
check "$("$PROGRAM" site check road --need 8 | grep -c ' 8 ok$')" 4985

# Two open shifts of 4 million passes share their first two runs, which count once after a refile.
"$PROGRAM" site record wed log
awk '{ print $1, $2, ($3 > 2 ? $3 + 2 : $3) }' log | "$PROGRAM" site record wde
check "$("$PROGRAM" site refile wde wed)" 'wed: 5998000 in the shift, 2000000 repeated'
check "$("$PROGRAM" site refile wed thu)" 'thu: 5998000 in the shift'
"$PROGRAM" site query -500 -500 499 499 --need 14 --include-open > report
check "$(grep -c ' 14 ok$' report)" 999000
check "$(grep -c ' 17 10 needs 4$' report)" 1000

cmp log site/000001.run
