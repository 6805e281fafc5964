test "consecutive heights are joined, up to both ends of the range" {
  expect runs_where(_ => false) == []
  expect runs_where(_ => true) == [Run { first: 0, last: 300 }]
  expect runs_where(mast => mast is 0 | 700 | 800 | 30_000)
    == [Run { first: 0, last: 0 }, Run { first: 7, last: 8 }, Run { first: 300, last: 300 }]
}
