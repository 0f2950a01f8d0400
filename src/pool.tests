import ./school { school }

fn row_of(number: Int) -> Row { ["{number}"] }

// Stands in for a query that returns these numbers. Its root tells it from the others.
fn Pool.offer(edit self, root: Size, size: Int, numbers: [Int]) {
  rank = Rank { size, id_filters: 0, unusualness: 0 }
  @admit(Query { root }, rank, Set.of(numbers.map(number => row_of(number))))
}

fn Pool.roots(self) -> List<Size> { @candidates.map(candidate => candidate.query.root) }

fn wanting_1_and_not_2() -> Pool {
  Pool(school(), [
    Example { row: row_of(1), is_wanted: true },
    Example { row: row_of(2), is_wanted: false },
  ])
}

test "only queries that fit and have a new result are admitted, the simplest first" {
  var pool = wanting_1_and_not_2()
  pool.offer(10, size: 1, numbers: [3])
  pool.offer(11, size: 1, numbers: [1, 2])
  pool.offer(12, size: 2, numbers: [1, 3])
  pool.offer(13, size: 2, numbers: [3, 1])
  pool.offer(14, size: 2, numbers: [1])
  pool.offer(15, size: 1, numbers: [1, 3, 4])

  expect pool.roots() == [15, 12, 14]
  expect pool.candidates.map(candidate => candidate.row_count()) == [3, 2, 1]
}

test "a simpler query takes the place of one with the same result" {
  var pool = wanting_1_and_not_2()
  pool.offer(10, size: 2, numbers: [1])
  pool.offer(11, size: 3, numbers: [1, 3])
  pool.offer(12, size: 1, numbers: [1, 3])
  expect pool.roots() == [12, 10]
}

test "there's no question until two candidates disagree" {
  var pool = wanting_1_and_not_2()
  expect pool.best_question(school()) is none
  pool.offer(10, size: 1, numbers: [1, 3])
  expect pool.best_question(school()) is none
  pool.offer(11, size: 1, numbers: [1])
  expect pool.best_question(school()) == row_of(3)
}

test "the question is the most even split" {
  var pool = wanting_1_and_not_2()
  for root, numbers in [[1, 3, 4, 5], [1, 3, 4, 6], [1, 3, 7, 8], [1, 9, 10, 11]] {
    pool.offer(root, size: 1, numbers: numbers)
  }

  expect pool.best_question(school()) == row_of(4)
}

test "among equal splits, the question is the middle one" {
  var pool = wanting_1_and_not_2()
  pool.offer(10, size: 1, numbers: [1])
  pool.offer(11, size: 1, numbers: [1, 3, 4, 5, 6, 7])
  expect pool.best_question(school()) == row_of(5)
}

fn Pool.question_without(self, skipped: [Int]) -> Row? {
  @best_question(school(), skipped.map(number => row_of(number)))
}

test "the question is the middle one of the rows that aren't skipped" {
  var pool = wanting_1_and_not_2()
  pool.offer(10, size: 1, numbers: [1])
  pool.offer(11, size: 1, numbers: [1, 3, 4, 5, 6, 7])
  expect pool.question_without([5]) == row_of(6)
  expect pool.question_without([6, 7]) == row_of(4)
}

test "a less even split comes before a skipped row" {
  var pool = wanting_1_and_not_2()
  for root, numbers in [[1], [1, 4], [1, 3, 4], [1, 5]] {
    pool.offer(root, size: 1, numbers: numbers)
  }

  expect pool.question_without([]) == row_of(4)
  expect pool.question_without([4]) == row_of(5)
  expect pool.question_without([4, 5]) == row_of(3)
  expect pool.question_without([5, 4, 3]) == row_of(5)
}

test "a skipped row that every candidate returns, or none does, isn't asked about" {
  var pool = wanting_1_and_not_2()
  pool.offer(10, size: 1, numbers: [1, 3])
  expect pool.question_without([9, 3, 4]) is none
  pool.offer(11, size: 1, numbers: [1, 3, 4])
  expect pool.question_without([9, 3, 4]) == row_of(4)
}
