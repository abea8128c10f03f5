#!/bin/sh
# Runs the built program, $PROGRAM, on real files and the real clock. It starts in an empty folder.
set -eu

expect_text() {
  grep -qF -- "$2" "$1" || { echo "expected '$2' in $1, but got: $(cat "$1")"; exit 1; }
}

mkdir books
"$PROGRAM" new books/br7.json --part BR-7 --supplier Acme --start 2026-01-05 --pack 10 \
  --frozen 2 --flexible 3 --percent 20 --price 4 --material-cost 1.5 > out
expect_text out '2026-01-05 to 2027-01-03'

printf 'date,quantity\n2026-01-05,100\n2026-01-26,100\n' > demand.csv
"$PROGRAM" issue books/br7.json --demand demand.csv --date 2026-01-05 > out
expect_text out 'No shortages'

# Twelve runs at once each record a delivery and ask for more. None is lost, and none compounds.
runs=
for n in 1 2 3 4 5 6 7 8 9 10 11 12; do
  printf 'date,quantity\n2026-01-26,%s\n' "$((200 + n))" > "demand$n.csv"
  printf 'note,date,quantity\nDN-%s,2026-01-09,5\n' "$n" > "receipts$n.csv"
  "$PROGRAM" issue books/br7.json --demand "demand$n.csv" --receipts "receipts$n.csv" \
    --date 2026-01-12 > "out$n" &
  runs="$runs $!"
done
for run in $runs; do wait "$run"; done
"$PROGRAM" show books/br7.json > out
expect_text out 'Release 13 of 2026-01-12'
expect_text out 'Due before this week: 100. Received: 60. Backlog: 40.'
"$PROGRAM" show books/br7.json --csv > out
expect_text out 'BR-7,13,2026-01-26,flexible,12,120,220,120,yes'

# Without --date, a release carries the local date.
before=$(date +%Y-%m-%d)
"$PROGRAM" issue books/br7.json --demand demand.csv > out
grep -qF -e "Release 14 of $before" -e "Release 14 of $(date +%Y-%m-%d)" out

# These zones are 26 hours apart, so at least one of them is on another day than UTC.
for zone in WEST12 EAST-14; do
  rm -f local.json
  "$PROGRAM" new local.json --part BR-7 --supplier Acme --start 2026-01-05 --pack 10 \
    --frozen 2 --flexible 3 --percent 20 --price 4 --material-cost 1.5 > out
  before=$(TZ=$zone date +%Y-%m-%d)
  TZ=$zone "$PROGRAM" issue local.json --demand demand.csv > out
  grep -qF -e "Release 1 of $before" -e "Release 1 of $(TZ=$zone date +%Y-%m-%d)" out
done

# Lost output has an exit code of its own.
if [ -c /dev/full ]; then
  code=0
  "$PROGRAM" show books/br7.json > /dev/full 2> err || code=$?
  [ "$code" = 3 ]
fi

[ "$(ls -A books)" = br7.json ]
