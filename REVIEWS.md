# Reviews

## 2027-01-07, at 160ad8b

**No bug found.** All of this was tried through the built program:

- 1,500 random books, about 14,000 releases, against a checker written for this review. They mixed
  reruns, skipped weeks, agreements, returns, late notes, counts, safety stocks and shutdowns. The
  limits, shortages, balance, peak and costs matched, no schedule within a pack a week was leaner, a
  repeated `issue` made no release, and old releases showed what they had.
- About 50 odd CSV files, odd names, dates from the year 0 to 9999, bad shutdown lists and prices,
  time zones, and dating back across the end of a week.
- A book that's cut short, doubled, linked, piped in or replaced during a run; 20 runs at once; 59
  kills; and a closed standard output.
- Two million rows of demand with 200,000 receipts, and a book of 5,000 releases. Each took under a second.

### For the owner to decide

These follow README.md or NOTES.md, but could hurt. The worst is first. Each uses a new book with
`--start 2026-01-05 --weeks 8 --pack 10 --frozen 2 --flexible 3 --percent 20 --price 4
--material-cost 1.5`, and demand of 100 a week. "Issued" means that it had a release on 2026-01-05.

1. **A late shutdown says "No shortages" while counting on a closed supplier.** Issued; issue again that
   day with `--shutdown 2026-01-12,2026-02-02`. Those weeks still call off 100 and 80, in the supplier's
   copy too, with no warning. Once both are agreed to 0, four weeks are short, by up to 160. The ticket
   asks for nothing in a shutdown week, and to be told. Should the report warn, or not count those parts?
2. **So does a backlog during a shutdown.** Issue on 2026-01-05 with `--shutdown 2026-01-12,2026-01-19`,
   which calls off 300 in the first week. Issue on 2026-01-12 with only 100 received. It says
   "Backlog: 200" and "No shortages", though the factory has nothing and the supplier is shut for two weeks.
3. **A short, old or wrong demand file is used without a warning, and can do lasting harm.** Issued; on
   2026-01-12 give only the first three weeks' rows. Flexible weeks fall to 80 and forecasts to 0. With the
   whole file a week later, 2026-02-16 is stuck at 0, and four weeks are short, by up to 140. A receipts
   file with a row in the current week passes for demand, and makes the same cuts.
4. **A part column under another heading is ignored.** With `part number,date,quantity`, 100 of this part
   and 5,000 of another become a frozen call-off of 5,100, and nothing is said.
5. **A mistyped agreement stays in the costs for good,** and `agree` has no dry run. Issued; agree 13000
   for 2026-01-12, and then 130 on the same day. The peak stays at 13,400 parts, and the cost of stopping
   is 20,675.00.
6. **A receipts file that's cut inside its last number is recorded.** `DN-1,2026-01-09,10`, cut from 100,
   gives "Backlog: 90". The whole file is then refused every time, until its true row is altered or left out.
7. **A note that's retyped without its hyphen counts twice.** `DN-1` and `DN1`, both 100 on 2026-01-09,
   give "Received: 200". So does `DN-1` with a non-breaking hyphen, or `71` beside `71.0`.

README.md also says that an older `calloff` would drop shutdown weeks as it saves. The source at 9d6cf85,
built with today's toolchain, refuses such a book and leaves it alone. An older binary wasn't tried.
