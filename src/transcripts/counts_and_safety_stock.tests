import server/scenarios { run_command, write_file }
import /src/main { demand_file, output_of, refused, with_tool }

test "three weeks with two counts, a safety stock and a late note" with scenarios {
  with_tool(() => {
    expect output_of(
      "new cl2.json --part CL-2 --supplier Acme --start 2026-01-05 --weeks 8 --pack 10 --frozen 2 --flexible 3 --percent 20 --price 4 --material-cost 1.5 --stock 20"
    ) == """
      CL-2 from Acme, 2026-01-05 to 2026-03-01, in packs of 10
      Weeks frozen: 2. Flexible by 20%: 3. Authorized for material: 5.
      Price: 4.00. Material cost: 1.50. Opening stock: 20.

      """

    demand = demand_file(100, 0).replace("02-23,100", "02-23,30")
    write_file("demand.csv", demand)
    expect output_of("issue cl2.json --demand demand.csv --safety 45 --date 2026-01-05") == """
      Release 1 of 2026-01-05: CL-2 from Acme

      Week of     Zone      Demand  Quantity  Change  Cumulative  To deliver  Stock
      2026-01-05  frozen       100       130                 130         130     50
      2026-01-12  frozen       100       100                 230         100     50
      2026-01-19  flexible     100       100                 330         100     50
      2026-01-26  flexible     100       100                 430         100     50
      2026-02-02  flexible     100       100                 530         100     50
      2026-02-09  forecast     100       100                 630         100     50
      2026-02-16  forecast     100        80                 710          80     30
      2026-02-23  forecast      30         0                 710           0      0

      Due before this week: 0. Received: 0. No backlog or surplus.
      No shortages, if all that's still to deliver arrives.
      Safety stock: 45.

      Material authorized since the start: 530 parts
      Most ever authorized: 530 parts, in release 1 of 2026-01-05
      Authorized but no longer called off: 0 parts, costing 0.00
      Cost of stopping now: 1,370.00
        920.00 for 230 parts overdue or frozen
        450.00 for the material of 300 more

      """

    write_file("receipts.csv", "note,date,quantity\nDN-1,2026-01-09,100\nDN-3,2026-01-12,20\n")
    second = output_of(
      "issue cl2.json --demand demand.csv --receipts receipts.csv --count 15 --date 2026-01-13"
    )
    expect second == """
      Release 2 of 2026-01-13: CL-2 from Acme
      Flexible weeks are within 20% of release 1, unless agreed.

      Week of     Zone      Demand  Quantity  Change  Cumulative  To deliver  Stock
      2026-01-05  past         100       130                 130          10
      2026-01-12  frozen       100       100                 230         100     45
      2026-01-19  frozen       100       100                 330         100     45
      2026-01-26  flexible     100       100                 430         100     45
      2026-02-02  flexible     100       100                 530         100     45
      2026-02-09  flexible     100       100                 630         100     45
      2026-02-16  forecast     100        90     +10         720          90     35
      2026-02-23  forecast      30         0                 720           0      5

      Due before this week: 130. Received: 120. Backlog: 10.
      No shortages, if all that's still to deliver arrives.
      Count of 2026-01-12: 15. By the records: 20. Difference: -5.
      Safety stock: 45.

      Material authorized since the start: 630 parts
      Most ever authorized: 630 parts, in release 2 of 2026-01-13
      Authorized but no longer called off: 0 parts, costing 0.00
      Cost of stopping now: 1,290.00
        840.00 for 210 parts overdue or frozen
        450.00 for the material of 300 more

      """

    write_file("used.csv", demand.replace("01-05,100", "01-05,110"))
    write_file("late.csv", "note,date,quantity\nDN-2,2026-01-11,30\n")
    expect output_of("issue cl2.json --demand used.csv --receipts late.csv --date 2026-01-14")
      == """
        Release 3 of 2026-01-14: CL-2 from Acme
        Flexible weeks are within 20% of release 1, unless agreed.

        Week of     Zone      Demand  Quantity  Change  Cumulative  To deliver  Stock
        2026-01-12  frozen       100       100                 230          80     15
        2026-01-19  frozen       100       100                 330         100     15
        2026-01-26  flexible     100       120     +20         450         120     35
        2026-02-02  flexible     100       110     +10         560         110     45
        2026-02-09  flexible     100       100                 660         100     45
        2026-02-16  forecast     100        90                 750          90     35
        2026-02-23  forecast      30         0                 750           0      5

        Due before this week: 130. Received: 150. Surplus: 20.
        No shortages, if all that's still to deliver arrives.
        Count of 2026-01-12: 15. By the records: 40. Difference: -25.
        Safety stock: 45.
          30 below target at the end of the week of 2026-01-12
          30 below target at the end of the week of 2026-01-19
          10 below target at the end of the week of 2026-01-26

        Material authorized since the start: 660 parts
        Most ever authorized: 660 parts, in release 3 of 2026-01-14
        Authorized but no longer called off: 0 parts, costing 0.00
        Cost of stopping now: 1,215.00
          720.00 for 180 parts overdue or frozen
          495.00 for the material of 330 more

        """

    expect output_of("show cl2.json --release 2") == second

    expect output_of(
      "agree cl2.json --week 2026-01-19 --quantity 80 --reference mail-1 --date 2026-01-15"
    ) == """
      Release 4 of 2026-01-15: CL-2 from Acme
      Agreed for the week of 2026-01-19: mail-1

      Week of     Zone      Demand  Quantity  Change  Cumulative  To deliver  Stock
      2026-01-12  frozen       100       100                 230          80     15
      2026-01-19  frozen       100        80     -20         310          80     -5
      2026-01-26  flexible     100       120                 430         120     15
      2026-02-02  flexible     100       110                 540         110     25
      2026-02-09  flexible     100       100                 640         100     25
      2026-02-16  forecast     100        90                 730          90     15
      2026-02-23  forecast      30         0                 730           0    -15

      Due before this week: 130. Received: 150. Surplus: 20.
      Shortages, which the next schedule may reduce:
        5 short by the end of the week of 2026-01-19
        15 short by the end of the week of 2026-02-23
      Count of 2026-01-12: 15. By the records: 40. Difference: -25.
      Safety stock: 45.
        30 below target at the end of the week of 2026-01-12
        30 below target at the end of the week of 2026-01-26
        20 below target at the end of the week of 2026-02-02
        20 below target at the end of the week of 2026-02-09
        15 below target at the end of the week of 2026-02-16

      Material authorized since the start: 640 parts
      Most ever authorized: 660 parts, in release 3 of 2026-01-14
      Authorized but no longer called off: 0 parts, costing 0.00
      Cost of stopping now: 1,165.00
        640.00 for 160 parts overdue or frozen
        525.00 for the material of 350 more

      """

    write_file("more.csv", "note,date,quantity\nDN-4,2026-01-16,80\n")
    expect output_of(
      "issue cl2.json --demand used.csv --receipts more.csv --count 52 --safety 0 --date 2026-01-19"
    ) == """
      Release 5 of 2026-01-19: CL-2 from Acme
      Flexible weeks are within 20% of release 4, unless agreed.

      Week of     Zone      Demand  Quantity  Change  Cumulative  To deliver  Stock
      2026-01-19  frozen       100        80                 310          80     32
      2026-01-26  frozen       100       120                 430         120     52
      2026-02-02  flexible     100        90     -20         520          90     42
      2026-02-09  flexible     100        80     -20         600          80     22
      2026-02-16  flexible     100        80     -10         680          80      2
      2026-02-23  forecast      30        30     +30         710          30      2

      Due before this week: 230. Received: 230. No backlog or surplus.
      No shortages, if all that's still to deliver arrives.
      Count of 2026-01-19: 52. By the records: 40. Difference: +12.

      Material authorized since the start: 680 parts
      Most ever authorized: 680 parts, in release 5 of 2026-01-19
      Authorized but no longer called off: 0 parts, costing 0.00
      Cost of stopping now: 1,175.00
        800.00 for 200 parts overdue or frozen
        375.00 for the material of 250 more

      """

    expect run_command("issue cl2.json --demand used.csv --count 0 --date 2026-03-02")
      == refused("a count has to be in a week of the agreement")
  })
}
