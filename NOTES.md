# Notes

## Open questions about the spec

None.

## Rules that must always hold

1. A frozen or past quantity never changes without a recorded agreement about that week.
2. However often I rerun within a week, a middle week stays within the permitted percentage of the
   schedule that stood when the week began.
3. Everything due so far, minus everything received so far, is exactly the backlog or surplus. No
   delivery is counted twice.
4. Every week's quantity is a whole number of packs.
5. A new schedule leaves me short, or below target, only where no permitted schedule could do better,
   and I'm told. A shutdown does so only as far as earlier weeks couldn't make up for it.
6. The most material that I ever authorized is never forgotten, however far demand falls.
7. A release is never lost or rewritten, even by a crash or by two runs at once.
8. A new schedule never has the supplier bring more, or sooner, than it takes to reach the targets or
   to keep earlier commitments. That includes the parts that it brings forward for a shutdown.
9. The demand of a week that has begun changes only when I list that week.
10. A refused file leaves my book exactly as it was.
11. Every new release authorizes material for all of its past and frozen weeks.
12. Nothing from before a count is counted again: a late delivery note dated before it lowers what's
    owed without adding stock, and restating earlier demand moves no stock.
13. A saved release always shows the figures that it was issued with, whatever I enter later.
14. Whenever a report counts on parts arriving in a shutdown week, it tells me how many.
15. A demand file that stops early never wipes out the weeks after it.
16. I'm told whenever a schedule lowers the demand of a week that began before its date.

## Other rules

- Every week begins on the weekday of the agreement's start, and "today" is the local date.
- The release's date decides which week is the current one, whenever the release is entered.
- A week's quantity is due at the end of that week. So parts that arrive during their own week show as
  a surplus until the week is over, and are never a backlog before.
- The first release may ask for anything from its own week on, and for nothing in earlier weeks.
- A week that becomes frozen keeps its last quantity. One that becomes flexible is measured against
  its last forecast. Skipped weeks don't save up their percentages.
- The percentage is rounded toward the earlier quantity, to whole packs. So a middle week of zero
  can't grow, and 20% can't move a week of four packs, without a recorded agreement.
- Parts are called off as late as possible, but earlier where a later week can't rise far enough.
- Parts that came early are still called off in the weeks that use them, unless that would make the
  supplier bring more, or sooner, than is needed. Then they stay a surplus for longer.
- A backlog stays owed and isn't ordered again. Stock and shortages assume that it arrives this week,
  even in a shutdown. Unmet demand carries over, so a week's shortage includes those before it, back to
  the counted week.
- A count is what was on hand when its release's week began, and that has to be a week of the
  agreement. It replaces the records of all earlier weeks, and changes nothing that's due or received.
- A week's target is the safety stock, or the demand of the agreement's later weeks if that's less.
- A count and a safety stock stay in force until they're given again. The same count in a later week
  is a new count. A count can be replaced, but not withdrawn.
- A new schedule gives a shutdown week the least that's permitted. That's nothing in a forecast week or
  a first release, the bottom of the percentage in a flexible week, and the last quantity in a week
  that's past, frozen or was agreed in the current week. `agree` takes no account of shutdowns.
- A shutdown cancels no commitment, and the stock counts what's left in its weeks as arriving.
- The shutdown weeks stay in force until a list is given again, which replaces them all. They have to be
  weeks of the agreement. Past weeks may be listed, and adding or dropping even one of those makes a new
  release.
- The last two refusals are of a shutdown outside the agreement, and then of demand that stops early.
- A week that's taken off the list is bound like any other, so a frozen or flexible week of zero stays
  at zero without a recorded agreement.
- A return that's entered late, and dated before a count, raises what's owed and leaves the count alone.
- A surplus stays a surplus even if a count finds that its parts are gone. So the schedule calls those
  parts off before the supplier has to bring any more.
- Receipts fill the oldest weeks first, so what's left to deliver may be part of a pack.
- An agreed flexible week holds for the rest of the week in which it was agreed. A forecast week
  can't be agreed. An agreement replans no other week.
- A saved release keeps its figures, even if it authorized less than rule 11 asks. Entering its
  agreement again then makes a new release, which authorizes more.
- Every saved release counts toward the highest authorization, even if a rerun takes it back.
- Backing away costs the price of the frozen and overdue parts that haven't arrived, plus the material
  for any further parts up to the highest authorization.
- A command that would repeat the last release, on the same date, makes no new one.
- Only the run that lowers a week's demand says so, even for a week before a count. A repeat of that
  run lowers nothing, and neither it nor `show` has the line.
- A schedule may be dated in a week that's over only during the week in which the book's first release
  is entered. For that one week, rules 1, 2 and 9 go by the dates given. An agreement may be dated
  back to the last release at any time.
- Only a dry run may be dated after today. After the agreement ends, `issue` still records receipts.
- Demand outside the agreement's weeks is left out, and the report says how much. A demand file with
  no row for the part is refused, even in the last week or after it.
- Receipts are refused if a note is listed twice, differs from its record, is new and looks like
  another, is dated after the release or before both the start and the first release, or if the total
  would be negative.
- Two delivery notes look alike if they differ only in case, leading zeros, invisible characters or
  spaces around them. Beside `DN-1`, both `DN1` and `DN-01` are other notes, and count. A row's part
  looks like the book's in the same sense.
- A column that seems to list several parts is named by its heading as written, or by its number if it
  has none. The leftmost is named. A row that can't be read is refused first.
- A book's terms can't be changed. An agreement has at most 53 weeks. A week's demand, a receipt, a
  count, a safety stock and a price are at most a billion, and a pack at most a million. A week holds
  at most 53 billion packs, which only binds once a count has written off billions of parts.
- Prices have up to four decimal places and no currency. They're shown with two to four, as few as are
  exact. Each cost is rounded to two, a half upward.
