// Runs random weeks of work through the real commands, and compares them with the slow model.

import server/scenarios { run_command, write_file }
import /src/helpers { sample_date }
import /src/main { output_of, run_after_dry_run, run_without_saving, with_tool }
import /src/model { Request, plain_lines }
import /src/random_work { Setup, Step, play }

// Writes the files that the request needs, and returns its command line.
fn command_for(request: Request) -> Text {
  match request {
    :issue(day, demand, receipts, given) => {
      // The row from last year keeps the file from being empty. Each week is split over two days.
      var rows = "date,quantity\n2025-01-01,0\n", notes = "note,date,quantity\n"
      if demand.goes_beyond { rows.add("2026-03-02,0\n") }
      for week, listed in demand.by_week {
        parts = listed else continue
        rows.add("{sample_date(week, 6)},{parts / 3}\n{sample_date(week)},{parts - parts / 3}\n")
      }

      for receipt in receipts {
        notes.add("{receipt.note},{receipt.date},{receipt.quantity}\n")
      }

      write_file("demand", rows)
      write_file("receipts", notes)
      var command = "issue book --demand demand --receipts receipts --date {sample_date(day: day)}"
      if given.count is some(parts) { command.add(" --count {parts}") }
      if given.safety_stock is some(parts) { command.add(" --safety {parts}") }
      if given.shutdown_days is some(days) {
        listed = days.map(closed => "{closed}").join(",")
        command.add(" --shutdown {if days.is_empty() { "none" } else { listed }}")
      }

      command
    }
    :agree(day, about_day, parts) => "agree book --week {sample_date(day: about_day)} --quantity {parts} --reference mail --date {sample_date(day: day)}"
  }
}

type Steps = List<Step> where it.size <= 12

test "the commands agree with the model, and each release is shown again as it was issued" (
  setup: Setup,
  steps: Steps,
) with scenarios {
  set_time_limit(120s)
  agreed = setup.terms()
  with_tool(() => {
    _ = output_of(
      [
        "new book --part BR-7 --supplier Acme --start {agreed.start} --weeks {agreed.weeks}",
        "--pack {agreed.pack_size} --frozen {agreed.frozen_weeks} --flexible {agreed.flexible_weeks}",
        "--percent {agreed.percent} --material-weeks {agreed.material_weeks} --price {agreed.price}",
        "--material-cost {agreed.material_cost} --stock {agreed.opening_stock}",
      ].join(" ")
    )
    final = play(setup, steps, (request, is_accepted, expected) => {
      command = command_for(request)
      finished = if request is :issue(_, _, _, _) {
        run_after_dry_run(command)
      } else if is_accepted {
        run_command(command)
      } else {
        run_without_saving(command)
      }

      expect finished.exit_code == if is_accepted { 0 } else { 1 }
      if is_accepted {
        expect plain_lines(finished.stdout) == expected.output(request)
      } else {
        expect finished.stdout == ""
      }
    })

    for at in 0..final.issued.size {
      expect plain_lines(output_of("show book --release {at + 1}")) == final.report(at)
      expect output_of("show book --release {at + 1} --csv") == final.suppliers_copy(at)
    }
  })
}
