import server/scenarios { run_command, write_file }
import /src/main { demand_file, output_of, refused, with_tool }

test "three weeks with mixed parts, a short file, a late shutdown and two corrections"
    with scenarios {
  with_tool(() => {
    expect output_of(
      "new ft5.json --part FT-5 --supplier Acme --start 2026-01-05 --weeks 8 --pack 10 --frozen 2 --flexible 3 --percent 20 --price 4 --material-cost 1.5"
    ) == """
      FT-5 from Acme, 2026-01-05 to 2026-03-01, in packs of 10
      Weeks frozen: 2. Flexible by 20%: 3. Authorized for material: 5.
      Price: 4.00. Material cost: 1.50. Opening stock: 0.

      """

    demand = "part number," + demand_file(100, 0).replace("\n2026", "\nFT-5,2026")
    write_file("mixed.csv", "{demand}XY-9,2026-01-05,5000\n")
    expect run_command("issue ft5.json --demand mixed.csv --date 2026-01-05") == refused(
      "can't use the demand: the column called part number seems to list several parts. Call it part, or remove it"
    )

    write_file("demand.csv", demand)
    expect output_of("issue ft5.json --demand demand.csv --date 2026-01-05") == """
      Release 1 of 2026-01-05: FT-5 from Acme

      Week of     Zone      Demand  Quantity  Change  Cumulative  To deliver  Stock
      2026-01-05  frozen       100       100                 100         100      0
      2026-01-12  frozen       100       100                 200         100      0
      2026-01-19  flexible     100       100                 300         100      0
      2026-01-26  flexible     100       100                 400         100      0
      2026-02-02  flexible     100       100                 500         100      0
      2026-02-09  forecast     100       100                 600         100      0
      2026-02-16  forecast     100       100                 700         100      0
      2026-02-23  forecast     100       100                 800         100      0

      Due before this week: 0. Received: 0. No backlog or surplus.
      No shortages, if all that's still to deliver arrives.

      Material authorized since the start: 500 parts
      Most ever authorized: 500 parts, in release 1 of 2026-01-05
      Authorized but no longer called off: 0 parts, costing 0.00
      Cost of stopping now: 1,250.00
        800.00 for 200 parts overdue or frozen
        450.00 for the material of 300 more

      """

    write_file("short.csv", "date,quantity\n2026-01-05,100\n2026-01-12,100\n2026-01-19,100\n")
    expect run_command("issue ft5.json --demand short.csv --date 2026-01-12") == refused(
      "the demand stops before the week of 2026-02-23. If nothing is needed then, give that week a row with 0"
    )

    write_file("receipts.csv", "note,date,quantity\nDN-1,2026-01-09,10\n")
    expect output_of(
      "issue ft5.json --demand demand.csv --receipts receipts.csv --count 0 --shutdown 2026-01-12,2026-02-02,2026-02-23 --date 2026-01-12"
    ) == """
      Release 2 of 2026-01-12: FT-5 from Acme
      Flexible weeks are within 20% of release 1, unless agreed.

      Week of     Zone      Demand  Quantity  Change  Cumulative  To deliver  Stock
      2026-01-05  past         100       100                 100          90
      2026-01-12  frozen       100       100                 200         100     90
      2026-01-19  frozen       100       100                 300         100     90
      2026-01-26  flexible     100        80     -20         380          80     70
      2026-02-02  flexible     100        80     -20         460          80     50
      2026-02-09  flexible     100        80     -20         540          80     30
      2026-02-16  forecast     100       170     +70         710         170    100
      2026-02-23  forecast     100         0    -100         710           0      0

      Due before this week: 100. Received: 10. Backlog: 90.
      No shortages, if all that's still to deliver arrives.
      Count of 2026-01-12: 0. By the records: -90. Difference: +90.
      Shutdown weeks: 2026-01-12, 2026-02-02, 2026-02-23.
        190 still to deliver in the closed week of 2026-01-12, and counted as arriving
        80 still to deliver in the closed week of 2026-02-02, and counted as arriving

      Material authorized since the start: 540 parts
      Most ever authorized: 540 parts, in release 2 of 2026-01-12
      Authorized but no longer called off: 0 parts, costing 0.00
      Cost of stopping now: 1,520.00
        1,160.00 for 290 parts overdue or frozen
        360.00 for the material of 240 more

      """

    write_file("true.csv", "note,date,quantity\nDN-1,2026-01-09,100\n")
    expect run_command("issue ft5.json --demand demand.csv --receipts true.csv --date 2026-01-13")
      == refused(
        "delivery note DN-1 was recorded as 10 on 2026-01-09. List the difference under a new note, dated 2026-01-09"
      )

    write_file("friday.csv", demand_file(100, 1).replace("01-12,100", "01-16,20"))
    write_file("rest.csv", "note,date,quantity\nDN-1b,2026-01-09,90\n")
    expect output_of("issue ft5.json --demand friday.csv --receipts rest.csv --date 2026-01-16")
      == """
        Release 3 of 2026-01-16: FT-5 from Acme
        Flexible weeks are within 20% of release 1, unless agreed.

        Week of     Zone      Demand  Quantity  Change  Cumulative  To deliver  Stock
        2026-01-12  frozen        20       100                 200         100     80
        2026-01-19  frozen       100       100                 300         100     80
        2026-01-26  flexible     100        80                 380          80     60
        2026-02-02  flexible     100        80                 460          80     40
        2026-02-09  flexible     100        80                 540          80     20
        2026-02-16  forecast     100       180     +10         720         180    100
        2026-02-23  forecast     100         0                 720           0      0

        Due before this week: 100. Received: 100. No backlog or surplus.
        No shortages, if all that's still to deliver arrives.
        Count of 2026-01-12: 0. By the records: 0. Difference: 0.
        Shutdown weeks: 2026-01-12, 2026-02-02, 2026-02-23.
          100 still to deliver in the closed week of 2026-01-12, and counted as arriving
          80 still to deliver in the closed week of 2026-02-02, and counted as arriving

        Material authorized since the start: 540 parts
        Most ever authorized: 540 parts, in release 2 of 2026-01-12
        Authorized but no longer called off: 0 parts, costing 0.00
        Cost of stopping now: 1,160.00
          800.00 for 200 parts overdue or frozen
          360.00 for the material of 240 more

        Lowered: demand in the week of 2026-01-12, from 100 to 20. Check that the file lists the whole week

        """

    write_file(
      "ending.csv",
      "date,quantity\n2025-12-29,5\n2026-01-05,95\n2026-01-12,100\n2026-01-19,60\n2026-02-23,0\n",
    )
    expect output_of("issue ft5.json --demand ending.csv --dry-run --date 2026-01-19") == """
      Dry run: this release hasn't been saved.
      Release 4 of 2026-01-19: FT-5 from Acme
      Flexible weeks are within 20% of release 3, unless agreed.

      Week of     Zone      Demand  Quantity  Change  Cumulative  To deliver  Stock
      2026-01-12  past         100       100                 200         100
      2026-01-19  frozen        60       100                 300         100     40
      2026-01-26  frozen         0        80                 380          80    120
      2026-02-02  flexible       0        70     -10         450          70    190
      2026-02-09  flexible       0        70     -10         520          70    260
      2026-02-16  flexible       0       150     -30         670         150    410
      2026-02-23  forecast       0         0                 670           0    410

      Due before this week: 200. Received: 100. Backlog: 100.
      No shortages, if all that's still to deliver arrives.
      Count of 2026-01-12: 0. By the records: 5. Difference: -5.
      Shutdown weeks: 2026-02-02, 2026-02-23.
        70 still to deliver in the closed week of 2026-02-02, and counted as arriving

      Material authorized since the start: 670 parts
      Most ever authorized: 670 parts, in release 4 of 2026-01-19
      Authorized but no longer called off: 0 parts, costing 0.00
      Cost of stopping now: 1,555.00
        1,120.00 for 280 parts overdue or frozen
        435.00 for the material of 290 more

      Lowered: demand in the week of 2026-01-05, from 100 to 95. Check that the file lists the whole week
      Left out: demand for 5 parts outside the agreement's weeks

      """
  })
}
