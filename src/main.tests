// These tests run the real main on a simulated machine.
import server/scenarios { CommandResult, check_all_or_nothing, read_file, run_command }

const new_book = "new book --part BR-7 --supplier Acme --start 2026-01-05 --weeks 8 --pack 10 --frozen 2 --flexible 3 --percent 20 --price 4 --material-cost 1.5"

fn with_tool(scene: fn()) { scenarios.run(main, autostart: false, scene) }

fn refused(message: Str) -> CommandResult {
  CommandResult { exit_code: 1, stderr: "calloff: {message}\n" }
}

test "new starts a book, and never replaces one" with scenarios {
  with_tool(() => {
    expect run_command(new_book) == CommandResult {
      stdout: """
        BR-7 from Acme, 2026-01-05 to 2026-03-01, in packs of 10
        Weeks frozen: 2. Flexible by 20%: 3. Authorized for material: 5.

        """,
    }

    saved = read_file("book")
    expect run_command(new_book.replace("Acme", "Other")) == refused(`"book": it already exists`)
    expect read_file("book") == saved
  })
}

test "new refuses terms that make no sense" with scenarios {
  (good, bad) = each(
    ("--pack 10", "--pack 0"),
    ("--percent 20", "--percent 101"),
    ("--weeks 8", "--weeks 54"),
    ("--flexible 3", "--flexible 52"),
    ("--price 4", "--price=-4"),
    ("--price 4", "--price 4 --material-weeks 1"),
    ("2026-01-05", "9999-01-05"),
    ("Acme", "' '"),
  )
  with_tool(() => {
    expect run_command(new_book.replace(good, bad)).exit_code == 2
    expect read_file("book") is none
  })
}

test "whatever fails, a new book is whole or absent" with scenarios {
  with_tool(() => check_all_or_nothing(new_book))
}
