import server/scenarios { run_command, write_file }
import /src/main { output_of, refused, with_tool }

test "a whole agreement, from a release before the start to the final account" with scenarios {
  with_tool(() => {
    expect output_of(
      "new td6.json --part TD-6 --supplier Acme --start 2026-03-04 --weeks 6 --pack 24 --frozen 1 --flexible 2 --percent 25 --material-weeks 5 --price 0.3125 --material-cost 0.105 --stock 30"
    ) == """
      TD-6 from Acme, 2026-03-04 to 2026-04-14, in packs of 24
      Weeks frozen: 1. Flexible by 25%: 2. Authorized for material: 5.
      Price: 0.3125. Material cost: 0.105. Opening stock: 30.

      """

    write_file(
      "plant.csv",
      """
        Part,Date,Quantity
        TD-6,2026-03-04,100
        TD-6,2026-03-10,100
        TD-6,2026-03-11,100
        TD-6,2026-03-17,100
        TD-6,2026-03-18,100
        TD-6,2026-03-24,100
        TD-6,2026-03-25,100
        TD-6,2026-03-31,100
        TD-6,2026-04-01,100
        TD-6,2026-04-07,100
        TD-6,2026-04-08,100
        TD-6,2026-04-14,100
        OIL,2026-03-04,2.5
        TD-60,2026-03-04,900

        """,
    )
    expect output_of("issue td6.json --demand plant.csv --date 2026-02-27") == """
      Release 1 of 2026-02-27: TD-6 from Acme

      Week of     Zone      Demand  Quantity  Change  Cumulative  To deliver  Stock
      2026-03-04  flexible     200       192                 192         192     22
      2026-03-11  flexible     200       192                 384         192     14
      2026-03-18  forecast     200       192                 576         192      6
      2026-03-25  forecast     200       216                 792         216     22
      2026-04-01  forecast     200       192                 984         192     14
      2026-04-08  forecast     200       192               1,176         192      6

      Due before this week: 0. Received: 0. No backlog or surplus.
      No shortages, if all that's still to deliver arrives.

      Material authorized since the start: 792 parts
      Most ever authorized: 792 parts, in release 1 of 2026-02-27
      Authorized but no longer called off: 0 parts, costing 0.00
      Cost of stopping now: 83.16
        0.00 for 0 parts overdue or frozen
        83.16 for the material of 792 more

      Left out: 2 rows of demand for other parts

      """

    write_file(
      "fall.csv",
      """
        Part,Date,Quantity
        TD-6,2026-03-11,200
        TD-6,2026-03-18,50
        TD-6,2026-04-08,0

        """,
    )
    write_file(
      "receipts.csv",
      """
        part,note,date,quantity
        TD-6,DN-1,2026-03-02,192
        TD-6,RT-1,2026-03-10,-31
        OIL,DN-2,2026-03-05,7

        """,
    )
    expect output_of("issue td6.json --demand fall.csv --receipts receipts.csv --date 2026-03-11")
      == """
        Release 2 of 2026-03-11: TD-6 from Acme
        Flexible weeks are within 25% of release 1, unless agreed.

        Week of     Zone      Demand  Quantity  Change  Cumulative  To deliver  Stock
        2026-03-04  past         200       192                 192          31
        2026-03-11  frozen       200       192                 384         192     14
        2026-03-18  flexible      50       144     -48         528         144    108
        2026-03-25  flexible       0       168     -48         696         168    276
        2026-04-01  forecast       0         0    -192         696           0    276
        2026-04-08  forecast       0         0    -192         696           0    276

        Due before this week: 192. Received: 161. Backlog: 31.
        No shortages, if all that's still to deliver arrives.

        Material authorized since the start: 696 parts
        Most ever authorized: 792 parts, in release 1 of 2026-02-27
        Authorized but no longer called off: 96 parts, costing 10.08
        Cost of stopping now: 112.53
          69.69 for 223 parts overdue or frozen
          42.84 for the material of 408 more

        Left out: 1 row of receipts for other parts

        """

    expect output_of("show td6.json --csv") == """
      part,release,week_of,zone,packs,quantity,cumulative,to_deliver,material_authorized
      TD-6,2,2026-03-04,past,8,192,192,31,yes
      TD-6,2,2026-03-11,frozen,8,192,384,192,yes
      TD-6,2,2026-03-18,flexible,6,144,528,144,yes
      TD-6,2,2026-03-25,flexible,7,168,696,168,yes
      TD-6,2,2026-04-01,forecast,0,0,696,0,yes
      TD-6,2,2026-04-08,forecast,0,0,696,0,yes

      """

    write_file("again.csv", "part,note,date,quantity\nTD-6,dn-1,2026-03-02,192\n")
    expect run_command("issue td6.json --demand fall.csv --receipts again.csv --date 2026-03-12")
      == refused(
        "delivery note dn-1 looks like DN-1. Spell it the same way if it's the same delivery, or else give it a new note"
      )

    expect run_command(
      "agree td6.json --reference mail-1 --week 2026-04-01 --quantity 48 --date 2026-03-12"
    )
      == refused(
        "the week of 2026-04-01 is only a forecast, which follows demand without an agreement"
      )

    expect output_of(
      "agree td6.json --reference mail-1 --week 2026-03-10 --quantity 168 --date 2026-03-12"
    ) == """
      Release 3 of 2026-03-12: TD-6 from Acme
      Agreed for the week of 2026-03-04: mail-1

      Week of     Zone      Demand  Quantity  Change  Cumulative  To deliver  Stock
      2026-03-04  past         200       168     -24         168           7
      2026-03-11  frozen       200       192                 360         192    -10
      2026-03-18  flexible      50       144                 504         144     84
      2026-03-25  flexible       0       168                 672         168    252
      2026-04-01  forecast       0         0                 672           0    252
      2026-04-08  forecast       0         0                 672           0    252

      Due before this week: 168. Received: 161. Backlog: 7.
      Shortages, which the next schedule may reduce:
        10 short by the end of the week of 2026-03-11

      Material authorized since the start: 672 parts
      Most ever authorized: 792 parts, in release 1 of 2026-02-27
      Authorized but no longer called off: 120 parts, costing 12.60
      Cost of stopping now: 107.55
        62.19 for 199 parts overdue or frozen
        45.36 for the material of 432 more

      """

    write_file("last.csv", "part,note,date,quantity\nTD-6,DN-3,2026-04-15,500\n")
    expect output_of("issue td6.json --demand fall.csv --receipts last.csv --date 2026-04-15")
      == """
        Release 4 of 2026-04-15: TD-6 from Acme
        The agreement ended on 2026-04-14.

        Week of     Zone  Demand  Quantity  Change  Cumulative  To deliver  Stock
        2026-03-25  past       0       168                 672          11

        Due before this week: 672. Received: 661. Backlog: 11.

        Material authorized since the start: 672 parts
        Most ever authorized: 792 parts, in release 1 of 2026-02-27
        Authorized but no longer called off: 120 parts, costing 12.60
        Cost of stopping now: 16.04
          3.44 for 11 parts overdue or frozen
          12.60 for the material of 120 more

        """
  })
}
