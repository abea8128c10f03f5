import server/scenarios { run_command, write_file }
import /src/main { demand_file, output_of, refused, stale_demand, with_tool }

test "six weeks with an old file, a Friday file and two agreements" with scenarios {
  with_tool(() => {
    expect output_of(
      "new br7.json --part BR-7 --supplier Acme --start 2026-01-05 --weeks 8 --pack 10 --frozen 2 --flexible 3 --percent 20 --material-weeks 3 --price 4 --material-cost 1.125 --stock 20"
    ) == """
      BR-7 from Acme, 2026-01-05 to 2026-03-01, in packs of 10
      Weeks frozen: 2. Flexible by 20%: 3. Authorized for material: 3.
      Price: 4.00. Material cost: 1.125. Opening stock: 20.

      """

    write_file("demand.csv", demand_file(100, 0))
    expect output_of("issue br7.json --demand demand.csv --date 2026-01-05") == """
      Release 1 of 2026-01-05: BR-7 from Acme

      Week of     Zone      Demand  Quantity  Change  Cumulative  To deliver  Stock
      2026-01-05  frozen       100        80                  80          80      0
      2026-01-12  frozen       100       100                 180         100      0
      2026-01-19  flexible     100       100                 280         100      0
      2026-01-26  flexible     100       100                 380         100      0
      2026-02-02  flexible     100       100                 480         100      0
      2026-02-09  forecast     100       100                 580         100      0
      2026-02-16  forecast     100       100                 680         100      0
      2026-02-23  forecast     100       100                 780         100      0

      Due before this week: 0. Received: 0. No backlog or surplus.
      No shortages, if all that's still to deliver arrives.

      Material authorized since the start: 280 parts
      Most ever authorized: 280 parts, in release 1 of 2026-01-05
      Authorized but no longer called off: 0 parts, costing 0.00
      Cost of stopping now: 832.50
        720.00 for 180 parts overdue or frozen
        112.50 for the material of 100 more

      """

    expect output_of("issue br7.json --demand demand.csv --date 2026-01-05 --dry-run") == """
      Dry run: this would make no new release.
      Release 1 of 2026-01-05: BR-7 from Acme

      Week of     Zone      Demand  Quantity  Change  Cumulative  To deliver  Stock
      2026-01-05  frozen       100        80                  80          80      0
      2026-01-12  frozen       100       100                 180         100      0
      2026-01-19  flexible     100       100                 280         100      0
      2026-01-26  flexible     100       100                 380         100      0
      2026-02-02  flexible     100       100                 480         100      0
      2026-02-09  forecast     100       100                 580         100      0
      2026-02-16  forecast     100       100                 680         100      0
      2026-02-23  forecast     100       100                 780         100      0

      Due before this week: 0. Received: 0. No backlog or surplus.
      No shortages, if all that's still to deliver arrives.

      Material authorized since the start: 280 parts
      Most ever authorized: 280 parts, in release 1 of 2026-01-05
      Authorized but no longer called off: 0 parts, costing 0.00
      Cost of stopping now: 832.50
        720.00 for 180 parts overdue or frozen
        112.50 for the material of 100 more

      """

    write_file(
      "old.csv",
      "date,quantity\n2025-12-15,100\n2025-12-22,100\n2025-12-29,100\n2026-01-05,100\n",
    )
    expect run_command("issue br7.json --demand old.csv --date 2026-01-12") == refused(stale_demand)

    write_file("friday.csv", demand_file(100, 2) + "2026-03-02,100\n")
    write_file("receipts.csv", "note,date,quantity\nDN-1,2026-01-09,80\n")
    expect output_of("issue br7.json --demand friday.csv --receipts receipts.csv --date 2026-01-16")
      == """
        Release 2 of 2026-01-16: BR-7 from Acme
        Flexible weeks are within 20% of release 1, unless agreed.

        Week of     Zone      Demand  Quantity  Change  Cumulative  To deliver  Stock
        2026-01-12  frozen       100       100                 180         100      0
        2026-01-19  frozen       100       100                 280         100      0
        2026-01-26  flexible     100       100                 380         100      0
        2026-02-02  flexible     100       100                 480         100      0
        2026-02-09  flexible     100       100                 580         100      0
        2026-02-16  forecast     100       100                 680         100      0
        2026-02-23  forecast     100       100                 780         100      0

        Due before this week: 80. Received: 80. No backlog or surplus.
        No shortages, if all that's still to deliver arrives.

        Material authorized since the start: 380 parts
        Most ever authorized: 380 parts, in release 2 of 2026-01-16
        Authorized but no longer called off: 0 parts, costing 0.00
        Cost of stopping now: 912.50
          800.00 for 200 parts overdue or frozen
          112.50 for the material of 100 more

        Kept: demand for 100 parts in the week of 2026-01-12, which the file doesn't list
        Left out: demand for 100 parts outside the agreement's weeks

        """

    write_file("idle.csv", demand_file(100, 2) + "2026-01-12,0\n")
    expect output_of("issue br7.json --demand idle.csv --date 2026-01-16 --dry-run") == """
      Dry run: this release hasn't been saved.
      Release 3 of 2026-01-16: BR-7 from Acme
      Flexible weeks are within 20% of release 1, unless agreed.

      Week of     Zone      Demand  Quantity  Change  Cumulative  To deliver  Stock
      2026-01-12  frozen         0       100                 180         100    100
      2026-01-19  frozen       100       100                 280         100    100
      2026-01-26  flexible     100        80     -20         360          80     80
      2026-02-02  flexible     100        80     -20         440          80     60
      2026-02-09  flexible     100        80     -20         520          80     40
      2026-02-16  forecast     100        60     -40         580          60      0
      2026-02-23  forecast     100       100                 680         100      0

      Due before this week: 80. Received: 80. No backlog or surplus.
      No shortages, if all that's still to deliver arrives.

      Material authorized since the start: 360 parts
      Most ever authorized: 380 parts, in release 2 of 2026-01-16
      Authorized but no longer called off: 0 parts, costing 0.00
      Cost of stopping now: 912.50
        800.00 for 200 parts overdue or frozen
        112.50 for the material of 100 more

      Lowered: demand in the week of 2026-01-12, from 100 to 0. Check that the file lists the whole week

      """

    expect output_of(
      "agree br7.json --week 2026-02-02 --quantity 300 --reference mail-1 --date 2026-01-19"
    ) == """
      Release 3 of 2026-01-19: BR-7 from Acme
      Agreed for the week of 2026-02-02: mail-1

      Week of     Zone      Demand  Quantity  Change  Cumulative  To deliver  Stock
      2026-01-12  past         100       100                 180         100
      2026-01-19  frozen       100       100                 280         100      0
      2026-01-26  frozen       100       100                 380         100      0
      2026-02-02  flexible     100       300    +200         680         300    200
      2026-02-09  flexible     100       100                 780         100    200
      2026-02-16  flexible     100       100                 880         100    200
      2026-02-23  forecast     100       100                 980         100    200

      Due before this week: 180. Received: 80. Backlog: 100.
      No shortages, if all that's still to deliver arrives.

      Material authorized since the start: 680 parts
      Most ever authorized: 680 parts, in release 3 of 2026-01-19
      Authorized but no longer called off: 0 parts, costing 0.00
      Cost of stopping now: 1,537.50
        1,200.00 for 300 parts overdue or frozen
        337.50 for the material of 300 more

      """

    expect output_of(
      "agree br7.json --week 2026-02-09 --quantity 50 --reference mail-2 --date 2026-02-09"
    ) == """
      Release 4 of 2026-02-09: BR-7 from Acme
      Agreed for the week of 2026-02-09: mail-2

      Week of     Zone      Demand  Quantity  Change  Cumulative  To deliver  Stock
      2026-01-12  past         100       100                 180         100
      2026-01-19  past         100       100                 280         100
      2026-01-26  past         100       100                 380         100
      2026-02-02  past         100       300                 680         300
      2026-02-09  frozen       100        50     -50         730          50    150
      2026-02-16  frozen       100       100                 830         100    150
      2026-02-23  flexible     100       100                 930         100    150

      Due before this week: 680. Received: 80. Backlog: 600.
      No shortages, if all that's still to deliver arrives.

      Material authorized since the start: 830 parts
      Most ever authorized: 830 parts, in release 4 of 2026-02-09
      Authorized but no longer called off: 0 parts, costing 0.00
      Cost of stopping now: 3,000.00
        3,000.00 for 750 parts overdue or frozen
        0.00 for the material of 0 more

      """
  })
}
