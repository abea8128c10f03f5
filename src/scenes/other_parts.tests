// Files that have rows for other parts.

import server/scenarios { run_command, write_file }
import /src/main { in_second_week, refused, run_after_dry_run }

test "a row isn't taken for another part's because its part is blank or respelled" with scenarios {
  (cell, problem) = each(
    ("", "line 3 has no part"),
    ("br-7", "the part on line 3 looks like BR-7, but isn't spelled the same"),
    ("BR-7\u{a0}", "the part on line 3 looks like BR-7, but isn't spelled the same"),
  )
  in_second_week(() => {
    write_file("rows", "part,note,date,quantity\nBR-7,A,2026-01-09,60\n{cell},B,2026-01-12,500\n")
    expect run_command("issue book --demand rows") == refused("can't use the demand: {problem}")
    expect run_command("issue book --demand steady --receipts rows")
      == refused("can't use the receipts: {problem}")
  })
}

test "a file that lists several parts under another heading is refused" with scenarios {
  problem = "the column called part number seems to list several parts. Call it part, or remove it"
  in_second_week(() => {
    write_file("mixed", "part number,date,quantity\nBR-7,2026-02-23,100\nXY-9,2026-02-23,5000\n")
    write_file(
      "notes",
      "part number,note,date,quantity\nXY-9,A,2026-01-09,5\nBR-7,B,2026-01-09,5\n",
    )
    expect run_after_dry_run("issue book --demand mixed")
      == refused("can't use the demand: {problem}")
    expect run_after_dry_run("issue book --demand steady --receipts notes")
      == refused("can't use the receipts: {problem}")
  })
}

test "that column is named as it's written, or by its number if it has no heading" with scenarios {
  (heading, column) = each(
    (" Teile-Nr. (Größe) ", "the column called Teile-Nr. (Größe)"),
    ("\"part\nnumber\"", `the column called part\x0anumber`),
    ("", "column 3"),
  )
  in_second_week(() => {
    write_file("mixed", "date,quantity,{heading},\n2026-02-23,1,BR-7,\n2026-02-23,1,XY-9,\n")
    expect run_command("issue book --demand mixed") == refused(
      "can't use the demand: {column} seems to list several parts. Call it part, or remove it"
    )
  })
}
