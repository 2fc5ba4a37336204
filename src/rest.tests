fn rest_begins(work: [(Int, Int)]) -> Int {
  first_unbroken(work.map(((from, to)) => Span { from, to }), 0, 660).from
}

test "a rest begins at once if nothing breaks it" {
  expect rest_begins([]) == 0
  expect rest_begins([(-50, -20)]) == 0
}

test "a call starts the rest again, even in its last minute" {
  expect rest_begins([(659, 670)]) == 670
  expect rest_begins([(660, 670)]) == 0
}

test "short gaps don't add up to a rest" {
  expect rest_begins([(1_000, 1_010), (400, 410)]) == 1_010
}

test "a rest begins when the job that ends last does" {
  expect rest_begins([(100, 400), (200, 210)]) == 400
}
