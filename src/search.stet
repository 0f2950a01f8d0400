// Searches for queries that fit the examples, from the smallest up.
import ./budget { Budget, OutOfSteps }
import ./counts { derive_counts }
import ./database { Database }
import ./evaluate { metered_rows_of, rows_passing }
import ./examples { Example, rejected_rows, wanted_rows }
import ./filters { derive_filters }
import ./meaning { yields }
import ./pool { Pool }
import ./query { Query, Test }
import ./shapes { Leads, each_shape }
import ./values { Row }
import ./witnesses { passes_filters, witnesses }

// Each candidate is run again after every answer, and more of them would mean more questions.
pub const max_candidates = 20

pub data Limits {
  max_size: Size = 5,
  max_steps: Size = 200_000_000,
  // This default is for a session that was saved before there were any.
  allows_counts: Bool = false,
}

pub fn Limits.with_changes(
  self,
  max_size: Size?,
  max_steps: Size?,
  allows_counts: Bool?,
) -> Limits {
  Limits {
    max_size: max_size else @max_size,
    max_steps: max_steps else @max_steps,
    allows_counts: allows_counts else @allows_counts,
  }
}

// Why a search stopped. None of these says that no query exists.
pub type Ending =
  | enough(size: Size)         // It tried one size more than its simplest candidate has.
  | pool_full                  // It had max_candidates before it had run every proposal.
  | size_limit                 // It tried every size that's allowed.
  | step_limit(size: Size)     // It first ran out of steps at this size.
  | no_column(position: Size)  // No one column holds the wanted values at this position.

// Says whether a search can only have ended like this with a candidate. The rest name a limit.
pub fn Ending.implies_a_candidate(self) -> Bool { self is :enough(_) | :pool_full }

pub data Outcome { pool: Pool, ending: Ending }

// The examples' rows, and the columns that could give each of their cells.
data Task { wanted: List<Row>, rejected: List<Row>, leads: Leads }

// The steps for the queries with a count, or for those without. Neither can use up the other's.
type Allowance { has_count: Bool, proposing: Budget, running: Budget, ran_out_at: Size? = none }

// Half is kept for running what's proposed, so that a search that's cut short can still offer it.
fn Allowance.new(steps: Size, has_count: Bool) -> Allowance {
  Allowance { has_count, proposing: Budget(steps / 2), running: Budget(steps / 2) }
}

// The examples have to be equally wide, and one has to be wanted.
pub fn search(db: Database, examples: [Example], limits: Limits) -> Outcome {
  claim result.pool.examples == examples and identical(result.pool.db, db)

  // A search that finds nothing always names what stopped it.
  claim if result.ending.implies_a_candidate() { not result.pool.candidates.is_empty() }

  // One that ran out of steps never passes for one that finished its sizes.
  claim if propose failed _ or rows_if_concise failed _ {
    result.ending is :step_limit(_) | :pool_full
  }

  claim if result.ending is :size_limit {
    propose(has_count: false).calls.size == limits.max_size + 1
  }

  claim if result.ending is :enough(size) { propose(has_count: false).calls.size == size + 1 }

  // Counts are tried at each of those sizes too, if they're allowed and could be of use.
  claim if result.ending is :size_limit | :enough(_)
      and limits.allows_counts
      and not db.links.is_empty()
      and (any example in examples { not example.is_wanted }) {
    propose(has_count: true).calls.size == propose(has_count: false).calls.size
  }

  claim if not limits.allows_counts { propose(has_count: true) never called }

  (wanted, rejected) = (wanted_rows(examples), rejected_rows(examples))
  leads = Leads(db, wanted)
  var pool = Pool(db, examples)
  if leads.likely.find_where(columns => columns.is_empty()) is some(position) {
    return Outcome { pool, ending: :no_column(position) }
  }

  task = Task { wanted, rejected, leads }
  var plain = Allowance(limits.max_steps, has_count: false)
  var counting = Allowance(limits.max_steps, has_count: true)

  // A count needs a reference, and a row to reject.
  tries_counts = limits.allows_counts and not db.links.is_empty() and not rejected.is_empty()
  for size in 0..limits.max_size + 1 {
    // Each allowance that's left has searched each smaller size to its end.
    invariant if plain.ran_out_at is none {
      propose(has_count: false).calls.size == size and propose(has_count: false) never failed
    }

    invariant if counting.ran_out_at is none {
      propose(has_count: true).calls.size == (if tries_counts { size } else { 0 })
        and propose(has_count: true) never failed
    }

    invariant if plain.ran_out_at is none and counting.ran_out_at is none {
      rows_if_concise never failed
    }

    has_simpler = not pool.candidates.is_empty()
    has_room = offer(db, task, size, edit plain, edit pool)
      and (not tries_counts or offer(db, task, size, edit counting, edit pool))
    if not has_room {
      return Outcome { pool, ending: step_limit_of(plain, counting) else :pool_full }
    }

    is_spent =
      plain.ran_out_at is not none and (not tries_counts or counting.ran_out_at is not none)
    if has_simpler or is_spent {
      return Outcome { pool, ending: step_limit_of(plain, counting) else :enough(size) }
    }
  }

  Outcome { pool, ending: step_limit_of(plain, counting) else :size_limit }
}

fn step_limit_of(plain: Allowance, counting: Allowance) -> Ending? {
  match (plain.ran_out_at, counting.ran_out_at) {
    (none, none) => none
    (some(size), none) | (none, some(size)) => :step_limit(size)
    (some(size), some(other)) => :step_limit(min(size, other))
  }
}

// Adds the allowance's kind of queries of this size to the pool, from the simplest, unless it has
// run out. Returns false if the pool had no room for one.
fn offer(db: Database, task: Task, size: Size, edit allowance: Allowance, edit pool: Pool) -> Bool {
  proved require identical(pool.db, db)
  claim pool.examples == old pool.examples and identical(pool.db, db)
  claim if not result or not (old pool.candidates).is_empty() { not pool.candidates.is_empty() }

  claim if propose failed _ or rows_if_concise failed _ {
    not result or allowance.ran_out_at is not none
  }

  if allowance.ran_out_at is not none { return true }

  var proposals = List<Query>(), is_cut_short = false
  propose(
    db,
    task,
    size,
    allowance.has_count,
    edit allowance.proposing,
    edit proposals,
  ) catch OutOfSteps(_) {
    is_cut_short = true
  }

  for query in proposals.sorted_by(each => each.rank(db)) {
    if pool.candidates.size >= max_candidates { return false }
    rows = rows_if_concise(db, query, task, edit allowance.running) catch OutOfSteps(_) {
      allowance.ran_out_at = size
      return true
    }

    if rows is some(result_rows) { pool.admit(query, query.rank(db), result_rows) }
  }

  if is_cut_short { allowance.ran_out_at = size }
  true
}

// Shares the size in every way between joins and conditions, which are filters and any count.
fn propose(
  db: Database,
  task: Task,
  size: Size,
  has_count: Bool,
  edit budget: Budget,
  edit proposals: List<Query>,
) {
  most_joins = if has_count { size - Test.not_exists.size } else { size }
  for join_count in 0..=most_joins {
    each_shape(db, task.wanted, task.leads, join_count, edit budget, (shape, edit left) => {
      claim if has_count { derive_filters never called } else { derive_counts never called }

      rest = size - join_count
      if has_count {
        derive_counts(db, shape, task.wanted, task.rejected, rest, edit left, edit proposals)
      } else {
        derive_filters(db, shape, task.wanted, task.rejected, rest, edit left, edit proposals)
      }
    })
  }
}

// Runs the query, unless it would fit just as well without one of its joins.
fn rows_if_concise(db: Database, query: Query, task: Task, edit budget: Budget) -> Set<Row>? {
  claim if succeeds and result is some(rows) {
    every row: Row { rows.has(row) == yields(db, query, row) }
  }

  // Dropping one of these joins can't lose a wanted row, but dropping one inside a count can.
  for node in 1..query.node_count() {
    shorter = query.without_node(node) else continue
    if agrees_with(db, shorter, [], task.rejected, edit budget) { return none }
  }

  for node in 1..=(query.count?.joins.size else 0) {
    shorter = query.without_counted_node(db, node) else continue
    if agrees_with(db, shorter, task.wanted, task.rejected, edit budget) { return none }
  }

  metered_rows_of(db, query, steps => budget.spend(steps))
}

// Says whether the query returns all of `wanted` and none of `rejected`, without making its result.
fn agrees_with(
  db: Database,
  query: Query,
  wanted: [Row],
  rejected: [Row],
  edit budget: Budget,
) -> Bool {
  passing = if query.count is some(count) {
    rows_passing(db, count, steps => budget.spend(steps))
  } else {
    List<Bool>()
  }

  not rejected.any(row => returns_row(db, query, passing, row, edit budget))
    and wanted.all(row => returns_row(db, query, passing, row, edit budget))
}

// `passing` marks the rows that pass the query's count, if it has one.
fn returns_row(db: Database, query: Query, passing: [Bool], row: Row, edit budget: Budget) -> Bool {
  witnesses(db, query, row, edit budget).any(witness => {
    if query.count is some(count) and not passing[witness[count.node]] { return false }
    passes_filters(db, query, witness)
  })
}
