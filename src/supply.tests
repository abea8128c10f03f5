import ./helpers { sample_terms }

test "what's due, less what has arrived, is the backlog or the surplus" {
  expect balance(sample_terms(), [10, 5, 7], 2, 143) == :backlog(7)
  expect balance(sample_terms(), [10, 5, 7], 2, 150) == :level
  expect balance(sample_terms(), [10, 5, 7], 2, 151) == :surplus(1)
  expect balance(sample_terms(), [10, 5, 7], 0, 0) == :level
}

test "receipts fill the oldest weeks first" {
  expect still_to_deliver(sample_terms(), [10, 5, 7], 0) == [100, 50, 70]
  expect still_to_deliver(sample_terms(), [10, 5, 7], 143) == [0, 7, 70]
  expect still_to_deliver(sample_terms(), [10, 5, 7], 999) == [0, 0, 0]
}

test "stock counts a surplus once, and a shortage carries over until it's made up" {
  terms = Terms { ..sample_terms(), opening_stock: 5 }
  outlook = Outlook { demand: [100, 80, 50, 0], received: 160 }
  expect projected_stock(terms, [10, 5, 7, 9], outlook) == [65, -15, -5, 85]
}
