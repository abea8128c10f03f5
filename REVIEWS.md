# Reviews

## 2027-01-07, at 160ad8b

**No bug found.** All of this was tried through the built program:

- 1,500 random books, about 14,000 releases, against a checker written for this review. They mixed
  reruns, skipped weeks, agreements, returns, late notes, counts, safety stocks and shutdowns. The
  limits, shortages, balance, peak and costs matched, no schedule within a pack a week was leaner, a
  repeated `issue` made no release, and old releases showed what they had.
- About 50 odd CSV files, odd names, dates from the year 0 to 9999, bad shutdown lists and prices,
  time zones, and dating back across the end of a week.
- A book that's cut short, doubled, linked, piped in or replaced during a run; 20 runs at once; 59
  kills; and a closed standard output.
- Two million rows of demand with 200,000 receipts, and a book of 5,000 releases. Each took under a second.

### For the owner to decide

These follow README.md or NOTES.md, but could hurt. The worst is first. Each uses a new book with
`--start 2026-01-05 --weeks 8 --pack 10 --frozen 2 --flexible 3 --percent 20 --price 4
--material-cost 1.5`, and demand of 100 a week. "Issued" means that it had a release on 2026-01-05.

1. **A late shutdown says "No shortages" while counting on a closed supplier.** Issued; issue again that
   day with `--shutdown 2026-01-12,2026-02-02`. Those weeks still call off 100 and 80, in the supplier's
   copy too, with no warning. Once both are agreed to 0, four weeks are short, by up to 160. The ticket
   asks for nothing in a shutdown week, and to be told. Should the report warn, or not count those parts?
2. **So does a backlog during a shutdown.** Issue on 2026-01-05 with `--shutdown 2026-01-12,2026-01-19`,
   which calls off 300 in the first week. Issue on 2026-01-12 with only 100 received. It says
   "Backlog: 200" and "No shortages", though the factory has nothing and the supplier is shut for two weeks.
3. **A short, old or wrong demand file is used without a warning, and can do lasting harm.** Issued; on
   2026-01-12 give only the first three weeks' rows. Flexible weeks fall to 80 and forecasts to 0. With the
   whole file a week later, 2026-02-16 is stuck at 0, and four weeks are short, by up to 140. A receipts
   file with a row in the current week passes for demand, and makes the same cuts.
4. **A part column under another heading is ignored.** With `part number,date,quantity`, 100 of this part
   and 5,000 of another become a frozen call-off of 5,100, and nothing is said.
5. **A mistyped agreement stays in the costs for good,** and `agree` has no dry run. Issued; agree 13000
   for 2026-01-12, and then 130 on the same day. The peak stays at 13,400 parts, and the cost of stopping
   is 20,675.00.
6. **A receipts file that's cut inside its last number is recorded.** `DN-1,2026-01-09,10`, cut from 100,
   gives "Backlog: 90". The whole file is then refused every time, until its true row is altered or left out.
7. **A note that's retyped without its hyphen counts twice.** `DN-1` and `DN1`, both 100 on 2026-01-09,
   give "Received: 200". So does `DN-1` with a non-breaking hyphen, or `71` beside `71.0`.

README.md also says that an older `calloff` would drop shutdown weeks as it saves. The source at 9d6cf85,
built with today's toolchain, refuses such a book and leaves it alone. An older binary wasn't tried.

## 2027-01-07, a second look, at 52ab440

**No bug found.** This looked where the review above didn't, all through the built program:

- 400 whole years, with a simulated supplier who delivers what the supplier's copy asks, and sometimes
  more. They mixed drifting demand, scrap, counts, safety stocks, shutdowns and releases before the start.
  Each week's reported stock and shortage matched the shelf, and a shutdown given from the first release
  got no call-off.
- 300 books written by five earlier versions, built with today's toolchain. All of them open, and every
  old release prints the report and the supplier's copy that it had.
- Demand and receipts from pipes, the book or the supplier's copy given as demand, a write that fails
  part-way, file permissions, hard links, and file names that are very long or not UTF-8. The development
  and release builds behaved alike.
- Notes with NULs, line breaks or emoji, part names like formulas, and about 35 more odd CSV files.
- 20,000 columns, a million rows for other parts, notes of 1 MB and 10,000 shutdown dates. Each took under
  a second.

### For the owner to decide

These too follow README.md or NOTES.md, but could hurt. The worst is first, and the book is as above.

8. **Part of a week's demand replaces the whole week, and so invents stock.** Give demand as 20 a day,
   Monday to Friday. Issued; on Friday 2026-01-16, with 100 received, give an export that begins that day.
   The week's demand falls from 100 to 20, the next four weeks fall to 80, and it says "No shortages". With
   the whole file on 2026-01-19, four weeks are short, by up to 50. One overdue row of 20 that's dated in a
   past week makes the same cuts.
9. **So does a correction that's dated after a count.** Issued; on 2026-01-12 give `DN-1,2026-01-09,10`,
   which was truly 100, and `--count 0`. The true row is then refused with "List the difference under a new
   note", which names no date. `DN-1b,2026-01-13,90` gives a stock of 90 that isn't there, calls off 90
   fewer, and says "No shortages". Dated 2026-01-09, it comes out right.
10. **Last year's deliveries count against the new agreement.** Issue on 2025-12-15, before the start. On
    2026-01-05 give `DN-0,2025-12-19,100`. It says "Surplus: 100" and "No shortages", and the supplier's
    copy has nothing to deliver in the first week, though December's demand for those parts is left out.
11. **A demand file that holds its export twice doubles the demand,** if it has a `part` column. The second
    heading passes as "Left out: 1 row of demand for other parts", and the first release freezes 200 a
    week. Without that column, the file is refused.
12. **A first release in mid-agreement orders the past weeks again.** Issue first on 2026-02-02, with the
    demand for every week and no receipts. It calls off a frozen 500 for that week, with no warning.
13. **Parts that are agreed into a shutdown week are cut again.** Issue on 2026-01-05 with
    `--shutdown 2026-02-02`, and agree 100 for that week the next day. With that week's demand at 240,
    releases on 2026-01-06, 2026-01-12 and 2026-01-19 call off 100, 80 and 70. The 10 that are then short
    are called "Unavoidable".
14. **Moving parts between weeks takes two agreements, and their order changes the costs for good.**
    Issued; agree 200 for 2026-01-05, and then 0 for 2026-01-12. The peak is 600, and the cost of stopping
    is 1,400.00. In the other order they're 500 and 1,250.00.
15. **A surplus still holds back deliveries after a count finds it gone.** Issued; receive 400 on
    2026-01-09, and issue on 2026-01-12 with `--count 0`. Both frozen weeks have nothing to deliver, and
    five weeks are short, by up to 280. The report does show these shortages.

Three kinds of file that a spreadsheet could write are refused, each with a reason: one with two unused
columns under the same heading, one in Windows-1252, and one with an empty row (`,`) and no `part` column.
