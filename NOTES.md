# Notes

## Rules that must always hold

1. A frozen or past quantity never changes without a recorded agreement about that week.
2. However often I rerun within a week, a flexible week stays within the permitted percentage of the
   schedule that stood when the week began.
3. Everything due so far, minus everything received so far, is exactly the backlog or surplus. No
   delivery is counted twice.
4. Every week's quantity is a whole number of packs.
5. A new schedule leaves me short, or below target, only where no permitted schedule could do better,
   and I'm told. It never has the supplier bring more, or sooner, than it takes to reach the targets or
   to keep earlier commitments.
6. The most material that I ever authorized is never forgotten, however far demand falls.
7. A release is never lost or rewritten, even by a crash or by two runs at once. It always shows the
   figures that it was issued with, whatever I enter later.
8. Every new release authorizes material for all of its past and frozen weeks.
9. The demand of a week that has begun changes only when I list that week. I'm told whenever a schedule
   lowers the demand of a week that began before its date.
10. A demand file that stops early never wipes out the weeks after it.
11. A refused file leaves my book exactly as it was.
12. Nothing from before a count is counted again: a late delivery note dated before it lowers what's
    owed without adding stock, and restating earlier demand moves no stock.
13. Whenever a report counts on parts arriving in a shutdown week, it tells me how many.

## Other rules

These are the ones that neither SPEC.md nor README.md gives.

**Dates**

- During the week in which a book's first release is entered, rules 1, 2 and 9 go by the dates given.
- No release may be dated before the last one. An agreement may be dated back that far at any time.
- A command that would repeat the last release, on the same date, makes no new one.

**Schedules**

- The first release may ask for anything from its own week on, and for nothing in earlier weeks.
- A week that becomes frozen keeps its last quantity. One that becomes flexible is measured against
  its last forecast. Skipped weeks don't save up their percentages.
- The percentage is rounded toward the earlier quantity, to whole packs. So a flexible week of zero
  can't grow, and 20% can't move a week of four packs, without a recorded agreement.
- An agreed flexible week holds for the rest of the week in which it was agreed.
- Parts are called off as late as possible, but earlier where a later week can't rise far enough.
- Parts that came early are still called off in the weeks that use them, unless that would make the
  supplier bring more, or sooner, than is needed. Then they stay a surplus for longer.
- Past weeks may be listed as shutdown weeks, and adding or dropping even one makes a new release.

**Deliveries and stock**

- A week's quantity is due at the end of that week. So parts that arrive during their own week show as
  a surplus until the week is over, and are never a backlog before.
- Receipts fill the oldest weeks first, so what's left to deliver may be part of a pack.
- A backlog isn't ordered again. Unmet demand carries over, so a week's shortage includes those before
  it, back to the counted week.
- After the agreement ends, `issue` still records receipts.
- The same count in a later week is a new count. A count can be replaced, but not withdrawn.

**Material and costs**

- Every saved release counts toward the highest authorization, even if a rerun takes it back.
- An older book may have an agreement that authorized less than rule 8 asks. Entering it again makes a
  new release, which authorizes more.
- Prices have up to four decimal places and no currency. They're shown with two to four, as few as are
  exact. Each cost is rounded to two, a half upward.

**Files and refusals**

- Demand outside the agreement's weeks is left out, and the report says how much. A demand file with
  no row for the part is refused, even in the last week or after it.
- Only the run that lowers a week's demand says so, even for a week before a count. A repeat of that
  run lowers nothing, and neither it nor `show` has the line.
- Receipts are also refused if a note is listed twice, if one is dated after the release or before both
  the start and the first release, or if the total would be negative.
- Two notes, or two parts, look alike if they differ only in case, leading zeros, invisible characters
  or spaces around them.
- A column that seems to list several parts is named by its heading as written, or by its number if it
  has none. A row that can't be read is refused first.
- The last two refusals are of a shutdown outside the agreement, and then of demand that stops early.
- An agreement has at most 53 weeks. A week's demand, a receipt and a price are at most a billion, and a
  pack at most a million. A week holds at most 53 billion packs, which only binds once a count has
  written off billions of parts.
