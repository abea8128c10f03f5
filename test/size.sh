#!/bin/sh
# Runs the longest agreement with the largest quantities and prices: a release for each of its 53
# weeks, and then a million rows of demand and 100,000 receipts.
set -eu

start=$(date +%s)
"$PROGRAM" new book --part P --supplier S --start 2025-01-01 --weeks 53 --pack 1000000 \
  --frozen 4 --flexible 8 --percent 100 --price 1000000000 --material-cost 1000000000 > out

# Prints the first day of each week, from 2025-01-01 to 2025-12-31.
awk 'BEGIN {
  split("31 28 31 30 31 30 31 31 30 31 30 31", days)
  for (m = 1; m <= 12; m++) for (d = 1; d <= days[m]; d++) {
    if (n++ % 7 == 0) printf "2025-%02d-%02d\n", m, d
  }
}' > weeks
{ echo date,quantity; sed 's/$/,1000000000/' weeks; } > demand
for day in $(cat weeks); do "$PROGRAM" issue book --demand demand --date "$day" > out; done
grep -qF 'Cost of stopping now: 53,000,000,000,000,000,000.00' out

awk '{ week[NR - 1] = $0 } END {
  print "date,quantity"
  for (n = 0; n < 1000000; n++) print week[n % 53] ",50000"
}' weeks > demand
awk 'BEGIN {
  print "note,date,quantity"
  for (n = 0; n < 100000; n++) print "DN-" n ",2025-06-02,1000000000"
}' > receipts
for _ in 1 2; do "$PROGRAM" issue book --demand demand --receipts receipts --date 2026-01-07 > out; done
grep -qF 'Release 54 ' out
grep -qF 'Received: 100,000,000,000,000. Surplus: 99,947,000,000,000.' out

"$PROGRAM" agree book --week 2025-01-01 --quantity 0 --reference call --date 2026-01-07 > out
grep -qF 'Surplus: 99,948,000,000,000.' out

# The largest count and safety stock, in a book where the count includes all of those receipts.
"$PROGRAM" new counted --part P --supplier S --start 2025-01-01 --weeks 53 --pack 1000000 \
  --frozen 4 --flexible 8 --percent 100 --price 1000000000 --material-cost 1000000000 > out
"$PROGRAM" issue counted --demand demand --receipts receipts --count 1000000000 \
  --safety 1000000000 --date 2025-06-04 > out
grep -qF 'Count of 2025-06-04: 1,000,000,000. By the records: 99,979,245,200,000.' out
grep -qF 'No shortages' out
"$PROGRAM" history counted | grep -qF 'counted 1,000,000,000; safety stock 1,000,000,000'

# The longest shutdown that can be covered, with each week given a hundred times.
"$PROGRAM" new closed --part P --supplier S --start 2025-01-01 --weeks 53 --pack 1 \
  --frozen 4 --flexible 8 --percent 100 --price 1000000000 --material-cost 1000000000 > out
shutdown=$(for _ in $(seq 100); do sed 1d weeks; done | paste -sd, -)
"$PROGRAM" issue closed --demand demand --shutdown "$shutdown" --date 2025-01-01 > out
grep -qF 'No shortages' out
grep -qxF "Shutdown weeks: $(sed 1d weeks | paste -sd, - | sed 's/,/, /g')." out
"$PROGRAM" show closed --csv | grep -qF 'P,1,2025-01-01,frozen,50000000000,'
"$PROGRAM" agree closed --week 2025-01-01 --quantity 0 --reference call --date 2025-01-01 > out
grep -qF '50,000,000,000 short by the end of the week of 2025-12-31' out

# A million rows under another heading, where only the last is for another part.
sed '1s/^/item,order,/; 2,$s/^/P,PO-1,/' demand > mixed
echo Q,PO-2,2025-01-01,1 >> mixed
if "$PROGRAM" issue closed --demand mixed --date 2025-01-01 2> err; then exit 1; fi
grep -qF 'the column called item seems to list several parts' err

# Nearly as many, which stop a week early.
grep -v '^2025-12-31' demand > cut_off
if "$PROGRAM" issue closed --demand cut_off --date 2025-01-01 2> err; then exit 1; fi
grep -qF 'the demand stops before the week of 2025-12-31' err

# A year's backlog falls in a closed week, as every week's demand is lowered.
"$PROGRAM" new late --part P --supplier S --start 2025-01-01 --weeks 53 --pack 1 \
  --frozen 4 --flexible 8 --percent 100 --price 1000000000 --material-cost 1000000000 > out
{ echo date,quantity; sed 's/$/,1000000000/' weeks; } > most
"$PROGRAM" issue late --demand most --date 2025-01-01 > out
"$PROGRAM" issue late --demand demand --shutdown "$shutdown" --date 2026-01-01 > out
grep -qF '  53,000,000,000 still to deliver in the closed week of 2025-12-31,' out
[ "$(grep -c '^Lowered: .* from 1,000,000,000 to 943,' out)" -eq 53 ]

[ "$("$PROGRAM" show book --csv | wc -l)" -eq 54 ]
[ "$("$PROGRAM" history book | wc -l)" -eq 60 ]
echo "the largest agreement took $(( $(date +%s) - start )) s"
