// The book's file: crashes, runs at once, damage, and books from earlier versions.

import sim
import server/scenarios {
  check_all_or_nothing, check_concurrent, read_file, remove_file, run_command, write_file,
}
import /src/main { Change, in_second_week, new_book, output_of, run_without_saving, with_tool }

test "whatever fails, a new book is whole or absent" with scenarios {
  with_tool(() => check_all_or_nothing(new_book))
}

test "whatever fails, a release is whole or absent, and a rerun finishes it" with scenarios {
  change = each(Change.all)
  in_second_week(() => check_all_or_nothing(change.arguments))
}

test "two commands at once act as if one ran after the other" with scenarios {
  (first, second) = (each(Change.all), each(Change.all))
  in_second_week(() => check_concurrent(first.arguments, second.arguments))
}

test "a run is refused if its book is swapped or removed before it's locked" with scenarios {
  in_second_week(() => {
    _ = output_of(new_book.replace("new book", "new other").replace("01-05", "01-12"))
    other = read_file("other") else panic("the book was saved")
    ours = read_file("book") else panic("the book was saved")
    is_removed = each(false, true)
    var messages = Set<Text>()
    for operation in 1..=60 {
      write_file("book", ours)
      (finished, swap) = sim.pause_at_file_operation(
        operation,
        1m,
        () => run_command("issue book --demand high"),
        _ => if is_removed { remove_file("book") } else { write_file("book", other) },
      )

      if operation == 60 { expect swap is none }  // So no operation was left out.
      if finished.exit_code != 0 {
        messages.add(finished.stderr)
        expect read_file("book") == if is_removed { none } else { some(other) }
      }
    }

    expect messages.keys()
      == if is_removed {
        ["calloff: \"book\": no such file or folder\n"]
      } else {
        ["calloff: the book was replaced during this run\n"]
      }
  })
}

test "a damaged book is refused and left alone, as is one with a frozen week edited"
    with scenarios {
  in_second_week(() => {
    _ = output_of("issue book --demand high")
    saved = read_file("book") else panic("the book was saved")
    first_week = "\"packs\": [\n        10,"
    (before, some(after)) = saved.cut_text(first_week) else panic("the book has packs")
    no_baseline = saved.replace(`"baseline": 0`, `"baseline": 9`)
    damaged =
      each("", no_baseline, saved.first_bytes(300), before + first_week.replace("10", "11") + after)
    write_file("book", damaged)
    failed = run_without_saving(each(Change.all).arguments)
    expect failed.exit_code == 1 and failed.stderr.starts_with("calloff: the book is damaged")
  })
}

test "a book whose count is outside the agreement is damaged" with scenarios {
  in_second_week(() => {
    _ = output_of("issue book --demand steady --count 5")
    saved = read_file("book") else panic("the book was saved")
    counted_week = "\"week\": 1,\n        \"parts\""
    write_file("book", saved.replace(counted_week, counted_week.replace("1", "9")))
    expect run_command("show book").stderr.starts_with("calloff: the book is damaged")
  })
}

test "a book whose shutdown is outside the agreement is damaged" with scenarios {
  in_second_week(() => {
    saved = read_file("book") else panic("the book was saved")
    write_file("book", saved.replace(`"shutdown_weeks": []`, `"shutdown_weeks": [8]`))
    expect run_command("show book").stderr.starts_with("calloff: the book is damaged")
  })
}

test "a book that was saved before there were counts has none, and no safety stock or shutdown"
    with scenarios {
  earlier_book = [
    `{"terms": {"part": "BR-7", "supplier": "Acme", "start": "2026-01-05", "weeks": 8,`,
    `"pack_size": 10, "frozen_weeks": 2, "flexible_weeks": 3, "percent": 20, "material_weeks": 5,`,
    `"price": 4.0000, "material_cost": 1.5000, "opening_stock": 0}, "releases": [{"dates":`,
    `{"effective": "2026-01-05", "entered": "2026-01-14"}, "week": 0, "baseline": 0, "packs":`,
    `[10, 10, 10, 10, 10, 10, 10, 10], "demand": [100, 100, 100, 100, 100, 100, 100, 100],`,
    `"authorized_weeks": 5, "received": 0}], "ledger": {"deliveries": {}}}`,
  ].join("\n")
  in_second_week(() => {
    first = output_of("show book")
    write_file("book", earlier_book)
    expect output_of("show book") == first
    expect output_of("issue book --demand steady --date 2026-01-05") == first
  })
}
