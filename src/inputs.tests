import ./helpers { Slip, receipt, respelled, sample_terms }

test "demand is added up by week, in any order" {
  text = "date,quantity\n2026-01-19,0\n2026-01-11,5\n2026-01-05,7\n2026-01-04,1\n2026-03-02,20\n"
  expect read_demand(sample_terms(), text) == Demand {
    by_week: [12, none, 0, none, none, none, none, none],
    goes_beyond: true,
    outside: 21,
    other_parts: 0,
  }
}

test "demand goes beyond the agreement if any row for this part does, even with 0" {
  (row, goes_beyond) = each(
    ("BR-7,2026-03-02,0", true),
    ("BR-7,2026-03-01,5", false),
    ("BR-7,2026-01-04,5", false),
    ("OIL,2026-03-02,5", false),
  )
  text = "part,date,quantity\n{row}\nBR-7,2026-01-05,1\n"
  expect read_demand(sample_terms(), text).goes_beyond == goes_beyond
}

test "a spreadsheet's export is read, without its other parts and columns" {
  text = "\u{feff}Part, Quantity ,Plant,Date\r\nBR-7, 5 ,A,2026-01-05\r\nOIL,2.5,A,2026-01-05\r\n"
  demand = read_demand(sample_terms(), text)
  expect demand.by_week[0] == 5 and demand.other_parts == 1
}

test "a spreadsheet's empty row needs no part" {
  expect read_demand(sample_terms(), "part,date,quantity\nBR-7,2026-01-05,5\n,,\n").by_week[0] == 5
}

test "demand that's empty or damaged is refused" {
  terms = sample_terms()
  expect read_demand(terms, "") fails :missing_column("date")
  expect read_demand(terms, "date,qty\n") fails :missing_column("quantity")
  expect read_demand(terms, "date,quantity\n") fails :no_demand
  expect read_demand(terms, "part,date,quantity\nX,2026-01-05,1\n") fails :no_demand
  expect read_demand(
    terms,
    "date,quantity\n2026-01-05,1000000000\n2026-01-06,1\n",
  ) fails :week_too_large(_)
  bad = each("2026-01-05,-1", "2026-01-05,1.5", "2026-01-05,", "2026-02-30,1")
  expect read_demand(terms, "date,quantity\n{bad}\n") fails csv.RecordError { line: 2, .. }
}

test "receipts have a note, and may be negative or absent" {
  terms = sample_terms()
  expect read_receipts(terms, "note,date,quantity\n") == Receipts {}
  expect read_receipts(terms, "note,date,quantity\n007,2026-01-06,-4\n").rows
    == [receipt("007", "2026-01-06", -4)]
  expect read_receipts(terms, "note,date,quantity\n ,2026-01-06,4\n") fails csv.RecordError { .. }
}

test "a row that may be this part's is counted or refused, and another part's is left out" (
  slips: List<Slip>,
) {
  terms = Terms { ..sample_terms(), part: each("BR-7", "0071") }
  cell = each(respelled(terms.part, slips)[..], "", "\u{a0}", "\u{200e}")
  other = respelled(each("BR-70", "710"), slips)
  rows = "part,date,quantity\n{terms.part},2026-01-05,1\n{other},2026-01-05,20\n"
  expect read_demand(terms, rows).by_week[0] == 1
  expect (read_demand(terms, "{rows}{cell},2026-01-05,300\n").by_week[0] catch _ { 301 }) == 301
}

test "the part column is found, however its heading is spelled" (slips: List<Slip>) {
  heading = respelled("Part", slips.filter(slip => slip is not :zero_added))
  text = "date,quantity,{heading}\n2026-01-05,1,BR-7\n2026-01-05,20,OIL\n"
  expect read_demand(sample_terms(), text).by_week[0] == 1
}

type Cell = this_part | look_alike | other_part | empty | invisible

test "a file is counted whole, unless an unused column has both this part and something else" (
  grid: [[Cell; 3]; 4],
  slips: List<Slip>,
) {
  terms = Terms { ..sample_terms(), part: each("BR-7", "0071", "0") }
  spellings: List<Text> = [
    terms.part,
    respelled(terms.part, slips + [:zero_added]),
    "710",
    "",
    " \u{a0}\u{200b}",
  ]
  var text = "Item No.,date,quantity,sku,note,artículo\n"
  for number, row in grid {
    cells = row.map(cell => spellings[Int(cell)])
    text.add("{cells[0]},2026-01-05,1,{cells[1]},DN-{number},{cells[2]}\n")
  }

  var expected = "4 counted"
  for column, name in reverse ["Item No.", "sku", "artículo"] {
    if grid.any(row => row[column] is :this_part | :look_alike)
        and grid.any(row => row[column] is :other_part) {
      expected = "the column called {name} seems to list several parts. Call it part, or remove it"
    }
  }

  expect ("{read_demand(terms, text).by_week[0] else 0} counted" catch e { "{e}" }) == expected
  expect ("{read_receipts(terms, text).rows.size} counted" catch e { "{e}" }) == expected
}

test "no column is suspected if it's used, or if there's one called part" {
  terms = Terms { ..sample_terms(), part: "71" }
  notes = "note,date,quantity\n71,2026-01-05,71\n72,2026-01-05,1\n"
  expect read_receipts(terms, notes).rows.size == 2
  named = "part,parent,date,quantity\n71,71,2026-01-05,1\n71,X,2026-01-05,1\nY,Y,2026-01-05,9\n"
  expect read_demand(terms, named).by_week[0] == 2
}
