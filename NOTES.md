# Notes

## Open questions about the spec

- **When is a week's quantity due?** Taken as: at the end of that week. So parts that arrive
  during their own week show as a surplus until the week is over, and are never a backlog before.
- **May a middle week of zero packs grow?** Taken as: no, since any percentage of zero is zero. In
  the same way, 20% can't move a week of four packs. It takes a recorded agreement.
- **May a release be dated in the past?** Taken as: yes, back to the date of the last release, so
  that earlier weeks can be entered. The rules go by that date, so someone who skipped a week could
  still use that week's allowance. The book also keeps the day on which it was really entered.
- **What does backing away cost?** Taken as: the price of the frozen and overdue parts that haven't
  arrived, plus the material for any further parts up to the highest authorization.

## Rules that must always hold

1. A frozen or past quantity never changes without a recorded agreement about that week.
2. However often I rerun within a week, a middle week stays within the permitted percentage of the
   schedule that stood when the week began.
3. Everything due so far, minus everything received so far, is exactly the backlog or surplus. No
   delivery is counted twice.
4. The supplier is only ever asked for whole packs.
5. A new schedule leaves me short only where no permitted schedule could do better, and I'm told.
6. The most material that I ever authorized is never forgotten, however far demand falls.
7. A release is never lost or rewritten, even by a crash or by two runs at once.
