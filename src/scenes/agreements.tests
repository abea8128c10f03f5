// Recording the supplier's consent with `agree`.

import server/scenarios { read_file, write_file }
import /src/main { in_second_week, new_book, output_of, refused, run_without_saving }

test "agree changes a frozen week on the record, and the next schedule keeps it" with scenarios {
  in_second_week(() => {
    agreed = output_of("agree book --week 2026-01-21 --quantity 200 --reference 'Jo, mail 17'")
    expect agreed.contains("Agreed for the week of 2026-01-19: Jo, mail 17\n")
    expect agreed.contains("2026-01-19  frozen       100       200    +100")
    expect output_of("issue book --demand low").contains("2026-01-19  frozen         0       200  ")
  })
}

test "agree can cancel a backlog" with scenarios {
  in_second_week(() => {
    write_file("short", "note,date,quantity\nA,2026-01-09,70\n")
    expect output_of("issue book --demand steady --receipts short").contains("Backlog: 30.")
    expect output_of("agree book --week 2026-01-05 --quantity 70 --reference call")
      .contains("Due before this week: 70. Received: 70. No backlog or surplus.")
  })
}

test "a week that's agreed and frozen has its material authorized" with scenarios {
  in_second_week(() => {
    _ = output_of(new_book.replace("new book", "new narrow") + " --material-weeks 2")
    _ = output_of("issue narrow --demand steady --date 2026-01-05")
    agreed =
      output_of("agree narrow --week 2026-01-19 --quantity 300 --reference mail --date 2026-01-12")
    expect agreed.contains("Most ever authorized: 500 parts, in release 2 of 2026-01-12")
    expect output_of("show narrow --csv").contains("2026-01-19,frozen,30,300,500,300,yes\n")
  })
}

test "a saved agreement that authorized less keeps its figures, and can be agreed again"
    with scenarios {
  in_second_week(() => {
    agree = "agree narrow --week 2026-01-19 --quantity 300 --reference mail"
    _ = output_of(new_book.replace("new book", "new narrow") + " --material-weeks 2")
    _ = output_of("issue narrow --demand steady --date 2026-01-05")
    _ = output_of(agree)
    saved = read_file("narrow") else panic("the book was saved")
    write_file("narrow", saved.replace(`"authorized_weeks": 3`, `"authorized_weeks": 2`))
    expect output_of(agree).contains("Most ever authorized: 500 parts, in release 3")
    expect output_of("show narrow --release 2").contains("Most ever authorized: 200 parts")
  })
}

test "an agreement that's refused says why, and changes nothing" with scenarios {
  in_second_week(() => {
    agree = "agree book --reference call --week"
    expect run_without_saving("{agree} 2026-01-21 --quantity 205")
      == refused("the quantity has to be whole packs of 10")
    expect run_without_saving("{agree} 2026-02-16 --quantity 0") == refused(
      "the week of 2026-02-16 is only a forecast, which follows demand without an agreement"
    )
    expect run_without_saving("{agree} 2026-03-02 --quantity 0")
      == refused("the week of 2026-03-02 is outside the agreement")
    expect run_without_saving("{agree} 2026-01-21 --quantity 0 --date 2026-01-15")
      == refused("a release can't be dated after today, which is 2026-01-14")
    expect run_without_saving("agree book --week 2026-01-21 --quantity 0 --reference ''").exit_code
      == 2
    expect run_without_saving("agree book --week 2026-01-21 --quantity 0").exit_code == 2
  })
}
