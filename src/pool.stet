// The candidates that are on offer, and the question that best tells them apart. Whatever proposes
// a query, it's only offered once its whole result has passed through `admit`.
import bitset { BitSet }
import ./bounds { middle_choice }
import ./database { Database }
import ./examples { Example }
import ./meaning { are_alike, size_of, yields }
import ./query { Query, Rank }
import ./values { Row }

pub type Candidate {
  pub readonly query: Query,
  pub readonly rank: Rank,
  rows: BitSet,  // Its result, as positions in the pool's `known`.
}

// The query returns all the wanted rows and none of the rejected ones.
pub spec fn fits(db: Database, query: Query, examples: [Example]) -> Bool {
  every example in examples { yields(db, query, example.row) == example.is_wanted }
}

pub type Pool {
  pub readonly db: ProofOnly<Database>,
  pub readonly examples: List<Example>,
  pub readonly candidates: List<Candidate> = [],
  known: Set<Row> = Set(),  // Results overlap a lot, so each row is only kept once.
}
  // Every candidate returns all the wanted rows and none of the rejected ones.
  claim every candidate in @candidates { fits(@db, candidate.query, @examples) }

  // What's kept with a query is its own result and its own size.
  claim every candidate in @candidates {
    candidate.rank.size == size_of(@db, candidate.query) and every row: Row {
      returns(@known, candidate, row) == yields(@db, candidate.query, row)
    }
  }

  claim every candidate in @candidates {
    every position: Int {
      if candidate.rows.has(position) { position < @known.size }
    }
  }

  // No two have the same result.
  claim every at, later in @candidates {
    every earlier in 0..at { not are_alike(@db, @candidates[earlier].query, later.query) }
  }

  // The smallest come first.
  claim every at, later in @candidates {
    every earlier in 0..at { @candidates[earlier].rank.size <= later.rank.size }
  }

pub spec fn Pool.offers(self, query: Query) -> Bool {
  any candidate in @candidates { candidate.query == query }
}

// A candidate has the query's result, and is no larger.
pub spec fn Pool.covers(self, query: Query) -> Bool {
  any candidate in @candidates {
    are_alike(@db, candidate.query, query) and candidate.rank.size <= size_of(@db, query)
  }
}

spec fn returns(known: Set<Row>, candidate: Candidate, row: Row) -> Bool {
  is_marked(known, candidate.rows, row)
}

spec fn is_marked(known: Set<Row>, positions: BitSet, row: Row) -> Bool {
  known.position(row) is some(position) and positions.has(position)
}

// The earlier rows keep their positions.
spec fn extends(known: Set<Row>, earlier: Set<Row>) -> Bool {
  known.size >= earlier.size and every row: Row {
    if earlier.has(row) {
      known.position(row) == earlier.position(row)
    } else {
      (known.position(row) else known.size) >= earlier.size
    }
  }
}

pub fn Pool.new(db: Database, examples: [Example]) -> Pool {
  Pool { db: proof_only(db), examples: copy examples }
}

pub fn Candidate.row_count(self) -> Size { @rows.count() }

// Adds the query, whose result is `rows`, if that fits the examples. Of two queries with the same
// result only the simpler is kept, since no question could tell them apart.
pub fn Pool.admit(edit self, query: Query, rank: Rank, rows: Set<Row>) {
  proved require every row: Row { rows.has(row) == yields(@db, query, row) }
  proved require rank.size == size_of(@db, query)
  claim @examples == old @examples and identical(@db, old @db)

  // A query that fits is on offer afterward, or else one that's as good. Nor is any other lost.
  claim if fits(@db, query, @examples) { @covers(query) }
  claim every earlier in old @candidates { @covers(earlier.query) }

  // No other query is added.
  claim every candidate in @candidates {
    candidate.query == query or (old self).offers(candidate.query)
  }

  if not @examples.all(example => rows.has(example.row) == example.is_wanted) { return }

  positions = add_rows(edit @known, rows)

  // Adding rows to `known` changes no candidate's result.
  prove every other in @candidates {
    every row: Row { returns(@known, other, row) == yields(@db, other.query, row) }
  }

  twin = @candidates.find_where(other => is_same_set(other.rows, positions))
  prove every other in @candidates {
    is_same_set(other.rows, positions) == are_alike(@db, other.query, query)
  } by {
    same_rows(@known, other.rows, positions)
  }

  if twin is some(earlier) {
    if @candidates[earlier].rank <= rank { return }
    _ = @candidates.remove(earlier)
  }

  at = @candidates.find_where(other => rank < other.rank) else @candidates.size
  spec others = @candidates
  prove every other in others {
    not are_alike(@db, other.query, query) and not are_alike(@db, query, other.query)
  }

  prove every earlier in old @candidates {
    (any other in others { identical(other, earlier) })
      or (are_alike(@db, query, earlier.query) and rank.size <= earlier.rank.size)
  }

  @candidates.insert(at, Candidate { query, rank, rows: positions })
  prove every other in others { @covers(other.query) }
}

pub fn Pool.keep_simplest(edit self, count: Size) { @candidates.truncate(count) }

fn is_same_set(a: BitSet, b: BitSet) -> Bool { a.has_all(b) and b.has_all(a) }

proof fn same_rows(known: Set<Row>, a: BitSet, b: BitSet) {
  require every position: Int {
    if a.has(position) or b.has(position) { position < known.size }
  }

  claim is_same_set(a, b) == every row: Row { is_marked(known, a, row) == is_marked(known, b, row) }

  prove every position in 0..known.size { known.position(known.key_at(position)) == position }
}

fn add_rows(edit known: Set<Row>, rows: Set<Row>) -> BitSet {
  claim extends(known, old known)
  claim every position: Int {
    if result.has(position) { position < known.size }
  }

  claim every row: Row { is_marked(known, result, row) == rows.has(row) }

  var positions = BitSet()
  for row in rows {
    known.add(row)
    positions.add(known.position(row) else panic("the row was just added"))
  }

  positions
}

// One candidate returns the row, and another doesn't.
pub spec fn Pool.is_split_by(self, row: Row) -> Bool {
  (any candidate in @candidates { yields(@db, candidate.query, row) })
    and any candidate in @candidates { not yields(@db, candidate.query, row) }
}

// Returns the row to ask about. The skipped rows come after all the others, in the order given.
pub fn Pool.best_question(self, db: Database, skipped: [Row] = []) -> Row? {
  // Either answer rules out a candidate, and keeps another.
  claim if result is some(row) { @is_split_by(row) }

  // Nobody is asked about a row that she has already wanted or rejected.
  claim if result is some(row) {
    every example in @examples { example.row != row }
  }

  // The questions only end when the candidates agree on every row.
  claim if result is none {
    every row: Row { not @is_split_by(row) }
  }

  // A skipped row only comes back when there's no other to ask about.
  claim if result is some(row) and skipped.has(row) {
    every other: Row {
      if @is_split_by(other) { skipped.has(other) }
    }
  }

  // It's then the first of them that splits the candidates.
  claim if result is some(row) and skipped.has(row) {
    result == skipped.first_where(other => @is_split_by(other))
  }

  @most_even_split(db, except: Set.of(skipped)) else skipped.first_where(row => @disagrees_on(row))
}

// Returns a row that splits the candidates as evenly as any does, apart from those left out.
fn Pool.most_even_split(self, db: Database, except: Set<Row>) -> Row? {
  claim if result is some(row) { @is_split_by(row) and not except.has(row) }
  claim if result is none {
    every row: Row { except.has(row) or not @is_split_by(row) }
  }

  var best = List<Size>(), best_minority = 1
  for position in 0..@known.size {
    invariant best_minority >= 1
    invariant every chosen in best {
      chosen < @known.size
        and is_disputed(@candidates, chosen)
        and not except.has(@known.key_at(chosen))
    }

    invariant if best.is_empty() {
      best_minority == 1 and every passed in 0..position {
        except.has(@known.key_at(passed)) or not is_disputed(@candidates, passed)
      }
    }

    minority = count_minority(@candidates, position)
    if minority < best_minority or except.has(@known.key_at(position)) { continue }
    if minority > best_minority { (best, best_minority) = ([], minority) }
    best.push(position)
  }

  if best.is_empty() { return none }
  queries = @candidates.map(candidate => copy candidate.query)
  @known.key_at(best[middle_choice(db, queries, @examples, @known, best)])
}

fn Pool.disagrees_on(self, row: Row) -> Bool {
  claim result == @is_split_by(row)

  @known.position(row) is some(position) and count_minority(@candidates, position) >= 1
}

spec fn is_disputed(candidates: [Candidate], position: Int) -> Bool {
  (any candidate in candidates { candidate.rows.has(position) })
    and any candidate in candidates { not candidate.rows.has(position) }
}

// Counts the candidates that the less helpful answer about this row would rule out.
fn count_minority(candidates: [Candidate], position: Size) -> Int {
  claim (result >= 1) == is_disputed(candidates, position)

  votes = candidates.count(candidate => candidate.rows.has(position))
  min(votes, candidates.size - votes)
}
