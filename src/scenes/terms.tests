// Starting a book with `new`.

import server/scenarios { CommandResult, run_command }
import /src/main { new_book, refused, run_without_saving, with_tool }

test "new starts a book, and never replaces one" with scenarios {
  with_tool(() => {
    expect run_command(new_book) == CommandResult {
      stdout: """
        BR-7 from Acme, 2026-01-05 to 2026-03-01, in packs of 10
        Weeks frozen: 2. Flexible by 20%: 3. Authorized for material: 5.
        Price: 4.00. Material cost: 1.50. Opening stock: 0.

        """,
    }

    expect run_without_saving(new_book.replace("Acme", "Other"))
      == refused(`"book": it already exists`)
  })
}

test "new refuses terms that make no sense" with scenarios {
  (good, bad) = each(
    ("--pack 10", "--pack 0"),
    ("--percent 20", "--percent 101"),
    ("--weeks 8", "--weeks 54"),
    ("--flexible 3", "--flexible 52"),
    ("--price 4", "--price=-4"),
    ("--price 4", "--price 4 --material-weeks 1"),
    ("2026-01-05", "9999-01-05"),
    ("Acme", "' '"),
  )
  with_tool(() => {
    expect run_without_saving(new_book.replace(good, bad)).exit_code == 2
  })
}
