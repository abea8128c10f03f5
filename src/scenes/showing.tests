// Looking back with `show` and `history`, and the supplier's copy.

import server/scenarios { run_command }
import /src/main { Change, in_second_week, new_book, output_of, refused, with_tool }

test "show prints any release as it was issued" with scenarios {
  in_second_week(() => {
    first = output_of("show book")
    second = output_of("issue book --demand high --receipts receipts")
    third = output_of("issue book --demand low")
    expect output_of("show book --release 1") == first
    expect output_of("show book --release 2") == second
    expect third
      == output_of("show book")
        + "\nLowered: demand in the week of 2026-01-12, from 150 to 0. Check that the file lists the whole week\n"
    expect run_command("show book --release {each(0, 4)}")
      == refused("the releases are numbered from 1 to 3")
  })
}

test "the supplier's copy has every week, and what's left to deliver" with scenarios {
  in_second_week(() => {
    _ = output_of("issue book --demand high --receipts receipts")
    expect output_of("show book --csv") == """
      part,release,week_of,zone,packs,quantity,cumulative,to_deliver,material_authorized
      BR-7,2,2026-01-05,past,10,100,100,5,yes
      BR-7,2,2026-01-12,frozen,10,100,200,100,yes
      BR-7,2,2026-01-19,frozen,10,100,300,100,yes
      BR-7,2,2026-01-26,flexible,12,120,420,120,yes
      BR-7,2,2026-02-02,flexible,12,120,540,120,yes
      BR-7,2,2026-02-09,flexible,12,120,660,120,yes
      BR-7,2,2026-02-16,forecast,34,340,1000,340,no
      BR-7,2,2026-02-23,forecast,15,150,1150,150,no

      """
  })
}

test "history lists every release, with agreements and late entries" with scenarios {
  in_second_week(() => {
    for change in Change.all { _ = output_of(change.arguments) }
    expect output_of("history book") == """
      BR-7 from Acme, 2026-01-05 to 2026-03-01, in packs of 10
      Weeks frozen: 2. Flexible by 20%: 3. Authorized for material: 5.
      Price: 4.00. Material cost: 1.50. Opening stock: 0.

      Release  Date        Called off  Received  Authorized  Remarks
            1  2026-01-05         800         0         500  entered on 2026-01-14
            2  2026-01-14       1,150        95         660
            3  2026-01-14         540        95         540
            4  2026-01-14         640        95         640  week of 2026-01-19 agreed from 100 to 200 (call)

      """
  })
}

test "a book with no releases has terms, but nothing to show" with scenarios {
  with_tool(() => {
    created = output_of(new_book)
    expect output_of("history book") == created
    expect run_command("show book") == refused("no schedule has been issued yet")
  })
}
