import server/scenarios { run_command, write_file }
import /src/main { demand_file, output_of, refused, with_tool }

test "three weeks with a shutdown that grows, and an agreement that covers it" with scenarios {
  with_tool(() => {
    expect output_of(
      "new sd4.json --part SD-4 --supplier Acme --start 2026-01-05 --weeks 10 --pack 10 --frozen 2 --flexible 2 --percent 20 --price 4 --material-cost 1.5"
    ) == """
      SD-4 from Acme, 2026-01-05 to 2026-03-15, in packs of 10
      Weeks frozen: 2. Flexible by 20%: 2. Authorized for material: 4.
      Price: 4.00. Material cost: 1.50. Opening stock: 0.

      """

    write_file("demand.csv", demand_file(100, 0) + "2026-03-02,100\n2026-03-09,100\n")
    expect output_of("issue sd4.json --demand demand.csv --shutdown 2026-02-18 --date 2026-01-05")
      == """
        Release 1 of 2026-01-05: SD-4 from Acme

        Week of     Zone      Demand  Quantity  Change  Cumulative  To deliver  Stock
        2026-01-05  frozen       100       100                 100         100      0
        2026-01-12  frozen       100       100                 200         100      0
        2026-01-19  flexible     100       100                 300         100      0
        2026-01-26  flexible     100       100                 400         100      0
        2026-02-02  forecast     100       100                 500         100      0
        2026-02-09  forecast     100       200                 700         200    100
        2026-02-16  forecast     100         0                 700           0      0
        2026-02-23  forecast     100       100                 800         100      0
        2026-03-02  forecast     100       100                 900         100      0
        2026-03-09  forecast     100       100               1,000         100      0

        Due before this week: 0. Received: 0. No backlog or surplus.
        No shortages, if all that's still to deliver arrives.
        Shutdown weeks: 2026-02-16.

        Material authorized since the start: 400 parts
        Most ever authorized: 400 parts, in release 1 of 2026-01-05
        Authorized but no longer called off: 0 parts, costing 0.00
        Cost of stopping now: 1,100.00
          800.00 for 200 parts overdue or frozen
          300.00 for the material of 200 more

        """

    write_file("receipts.csv", "note,date,quantity\nDN-1,2026-01-09,100\n")
    expect output_of(
      "issue sd4.json --demand demand.csv --receipts receipts.csv --shutdown 2026-02-16,2026-02-09,2026-02-15 --date 2026-01-12"
    ) == """
      Release 2 of 2026-01-12: SD-4 from Acme
      Flexible weeks are within 20% of release 1, unless agreed.

      Week of     Zone      Demand  Quantity  Change  Cumulative  To deliver  Stock
      2026-01-12  frozen       100       100                 200         100      0
      2026-01-19  frozen       100       100                 300         100      0
      2026-01-26  flexible     100       120     +20         420         120     20
      2026-02-02  flexible     100       120     +20         540         120     40
      2026-02-09  forecast     100         0    -200         540           0    -60
      2026-02-16  forecast     100         0                 540           0   -160
      2026-02-23  forecast     100       260    +160         800         260      0
      2026-03-02  forecast     100       100                 900         100      0
      2026-03-09  forecast     100       100               1,000         100      0

      Due before this week: 100. Received: 100. No backlog or surplus.
      Unavoidable shortages, even if all that's still to deliver arrives:
        60 short by the end of the week of 2026-02-09
        160 short by the end of the week of 2026-02-16
      Shutdown weeks: 2026-02-09, 2026-02-16.

      Material authorized since the start: 540 parts
      Most ever authorized: 540 parts, in release 2 of 2026-01-12
      Authorized but no longer called off: 0 parts, costing 0.00
      Cost of stopping now: 1,160.00
        800.00 for 200 parts overdue or frozen
        360.00 for the material of 240 more

      """

    expect output_of(
      "issue sd4.json --demand demand.csv --shutdown none --dry-run --date 2026-01-13"
    ) == """
      Dry run: this release hasn't been saved.
      Release 3 of 2026-01-13: SD-4 from Acme
      Flexible weeks are within 20% of release 1, unless agreed.

      Week of     Zone      Demand  Quantity  Change  Cumulative  To deliver  Stock
      2026-01-12  frozen       100       100                 200         100      0
      2026-01-19  frozen       100       100                 300         100      0
      2026-01-26  flexible     100       100     -20         400         100      0
      2026-02-02  flexible     100       100     -20         500         100      0
      2026-02-09  forecast     100       100    +100         600         100      0
      2026-02-16  forecast     100       100    +100         700         100      0
      2026-02-23  forecast     100       100    -160         800         100      0
      2026-03-02  forecast     100       100                 900         100      0
      2026-03-09  forecast     100       100               1,000         100      0

      Due before this week: 100. Received: 100. No backlog or surplus.
      No shortages, if all that's still to deliver arrives.

      Material authorized since the start: 500 parts
      Most ever authorized: 540 parts, in release 2 of 2026-01-12
      Authorized but no longer called off: 0 parts, costing 0.00
      Cost of stopping now: 1,160.00
        800.00 for 200 parts overdue or frozen
        360.00 for the material of 240 more

      """

    expect output_of(
      "agree sd4.json --week 2026-02-02 --quantity 280 --reference mail-1 --date 2026-01-14"
    ) == """
      Release 3 of 2026-01-14: SD-4 from Acme
      Agreed for the week of 2026-02-02: mail-1

      Week of     Zone      Demand  Quantity  Change  Cumulative  To deliver  Stock
      2026-01-12  frozen       100       100                 200         100      0
      2026-01-19  frozen       100       100                 300         100      0
      2026-01-26  flexible     100       120                 420         120     20
      2026-02-02  flexible     100       280    +160         700         280    200
      2026-02-09  forecast     100         0                 700           0    100
      2026-02-16  forecast     100         0                 700           0      0
      2026-02-23  forecast     100       260                 960         260    160
      2026-03-02  forecast     100       100               1,060         100    160
      2026-03-09  forecast     100       100               1,160         100    160

      Due before this week: 100. Received: 100. No backlog or surplus.
      No shortages, if all that's still to deliver arrives.
      Shutdown weeks: 2026-02-09, 2026-02-16.

      Material authorized since the start: 700 parts
      Most ever authorized: 700 parts, in release 3 of 2026-01-14
      Authorized but no longer called off: 0 parts, costing 0.00
      Cost of stopping now: 1,400.00
        800.00 for 200 parts overdue or frozen
        600.00 for the material of 400 more

      """

    expect run_command(
      "issue sd4.json --demand demand.csv --shutdown 2026-02-09,2026-02-16,2026-03-16 --date 2026-01-19"
    ) == refused("a shutdown has to be in a week of the agreement")

    wrong =
      run_command("issue sd4.json --demand demand.csv --shutdown 2026-02-30 --date 2026-01-19")
    expect (wrong.exit_code, wrong.stdout) == (2, "") and wrong.stderr.contains("--shutdown")

    write_file("more.csv", "note,date,quantity\nDN-2,2026-01-16,100\n")
    expect output_of(
      "issue sd4.json --demand demand.csv --receipts more.csv --safety 20 --date 2026-01-19"
    ) == """
      Release 4 of 2026-01-19: SD-4 from Acme
      Flexible weeks are within 20% of release 3, unless agreed.

      Week of     Zone      Demand  Quantity  Change  Cumulative  To deliver  Stock
      2026-01-19  frozen       100       100                 300         100      0
      2026-01-26  frozen       100       120                 420         120     20
      2026-02-02  flexible     100       300     +20         720         300    220
      2026-02-09  flexible     100         0                 720           0    120
      2026-02-16  forecast     100         0                 720           0     20
      2026-02-23  forecast     100       100    -160         820         100     20
      2026-03-02  forecast     100       100                 920         100     20
      2026-03-09  forecast     100        80     -20       1,000          80      0

      Due before this week: 200. Received: 200. No backlog or surplus.
      No shortages, if all that's still to deliver arrives.
      Safety stock: 20.
        20 below target at the end of the week of 2026-01-19
      Shutdown weeks: 2026-02-09, 2026-02-16.

      Material authorized since the start: 720 parts
      Most ever authorized: 720 parts, in release 4 of 2026-01-19
      Authorized but no longer called off: 0 parts, costing 0.00
      Cost of stopping now: 1,330.00
        880.00 for 220 parts overdue or frozen
        450.00 for the material of 300 more

      """
  })
}
