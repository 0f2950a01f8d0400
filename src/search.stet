// Searches for queries that fit the examples, from the smallest up.
import ./budget { Budget, OutOfSteps }
import ./database { ColumnId, Database }
import ./evaluate { metered_rows_of }
import ./filters { derive_filters }
import ./meaning { yields }
import ./pool { Example, Pool }
import ./query { Query }
import ./shapes { each_shape, likely_columns, witnesses }
import ./values { Row }

// Each candidate is run again after every answer, and more of them would mean more questions.
pub const max_candidates = 20

pub data Limits { max_size: Size = 5, max_steps: Size = 200_000_000 }

pub fn Limits.with_changes(self, max_size: Size?, max_steps: Size?) -> Limits {
  Limits { max_size: max_size else @max_size, max_steps: max_steps else @max_steps }
}

// Why a search stopped. None of these says that no query exists.
pub type Ending =
  | enough(size: Size)         // It tried one size more than its simplest candidate has.
  | pool_full                  // It had max_candidates before it had run every proposal.
  | size_limit                 // It tried every size that's allowed.
  | step_limit(size: Size)     // It ran out of steps at this size.
  | no_column(position: Size)  // No one column holds the wanted values at this position.

// Says whether a search can only have ended like this with a candidate. The rest name a limit.
pub fn Ending.implies_a_candidate(self) -> Bool { self is :enough(_) | :pool_full }

pub data Outcome { pool: Pool, ending: Ending }

// The examples have to be equally wide, and one has to be wanted.
pub fn search(db: Database, examples: [Example], limits: Limits) -> Outcome {
  claim result.pool.examples == examples and identical(result.pool.db, db)

  // A search that finds nothing always names what stopped it.
  claim if result.ending.implies_a_candidate() { not result.pool.candidates.is_empty() }

  // One that ran out of steps never passes for one that finished its sizes.
  claim if propose failed _ or rows_if_concise failed _ {
    result.ending is :step_limit(_) | :pool_full
  }

  claim if result.ending is :size_limit { propose.calls.size == limits.max_size + 1 }
  claim if result.ending is :enough(size) { propose.calls.size == size + 1 }

  wanted = examples.filter(example => example.is_wanted).map(example => copy example.row)
  rejected = examples.filter(example => not example.is_wanted).map(example => copy example.row)
  likely = likely_columns(db, wanted)
  var pool = Pool(db, examples)
  if likely.find_where(columns => columns.is_empty()) is some(position) {
    return Outcome { pool, ending: :no_column(position) }
  }

  // Half is kept for running what's proposed, so that a search that's cut short can still offer it.
  var proposing = Budget(limits.max_steps / 2), running = Budget(limits.max_steps / 2)
  for size in 0..=limits.max_size {
    // Each smaller size was searched to its end.
    invariant propose.calls.size == size and propose never failed and rows_if_concise never failed

    has_simpler = not pool.candidates.is_empty()
    var proposals = List<Query>(), is_cut_short = false
    propose(
      db,
      wanted,
      rejected,
      likely,
      size,
      edit proposing,
      edit proposals,
    ) catch OutOfSteps(_) {
      is_cut_short = true
    }

    for query in proposals.sorted_by(each => each.rank(db)) {
      if pool.candidates.size >= max_candidates { return Outcome { pool, ending: :pool_full } }
      rows = rows_if_concise(db, query, rejected, edit running) catch OutOfSteps(_) {
        return Outcome { pool, ending: :step_limit(size) }
      }

      if rows is some(result_rows) { pool.admit(query, query.rank(db), result_rows) }
    }

    if is_cut_short { return Outcome { pool, ending: :step_limit(size) } }
    if has_simpler { return Outcome { pool, ending: :enough(size) } }
  }

  Outcome { pool, ending: :size_limit }
}

// Shares the size between joins and filters in every way.
fn propose(
  db: Database,
  wanted: [Row],
  rejected: [Row],
  likely: [List<ColumnId>],
  size: Size,
  edit budget: Budget,
  edit proposals: List<Query>,
) {
  for join_count in 0..=size {
    each_shape(db, wanted, likely, join_count, edit budget, (shape, edit left) => {
      derive_filters(db, shape, wanted, rejected, size - join_count, edit left, edit proposals)
    })
  }
}

// Runs the query, unless it would fit just as well without one of its joins.
fn rows_if_concise(db: Database, query: Query, rejected: [Row], edit budget: Budget) -> Set<Row>? {
  claim if succeeds and result is some(rows) {
    every row: Row { rows.has(row) == yields(db, query, row) }
  }

  for node in 1..query.node_count() {
    shorter = query.without_node(node) else continue
    if not rejected.any(row => returns_row(db, shorter, row, edit budget)) { return none }
  }

  metered_rows_of(db, query, steps => budget.spend(steps))
}

fn returns_row(db: Database, query: Query, row: Row, edit budget: Budget) -> Bool {
  witnesses(db, query, row, edit budget).any(witness => {
    query.filters.all(filter => {
      filter.passes(db.column(query.column_id(db, filter.place)).codes[witness[filter.place.node]])
    })
  })
}
