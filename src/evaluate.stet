// Runs a query on the whole database.
import ./columns { null_code }
import ./database { Database, Link }
import ./meaning {
  Choice, cell_at, count_holds, is_joined, is_kept, is_match, lets_through, passes_count, shows,
  table_at, tally_of, inside, is_counted, is_combination, yields,
}
import ./query { Count, Query }
import ./values { Row }

part proofs/evaluate

// Making a row of the result takes about as long as looking at this many stored rows.
const steps_per_result_row = 20

// A long or wide row counts by its size instead, so that the steps bound a result's memory too.
const steps_per_result_cell = 4
const bytes_per_step = 8

// A row with more partners than this has its usable ones listed, since each visit to it would
// otherwise look through them all. Looking through this many costs no more than a result's row.
const max_scanned_partners = 16

// By a node and a row of its parent, that row's usable partners.
type Shortlists = Map<(Size, Size), List<Size>>

pub fn rows_of(db: Database, query: Query) -> Set<Row> {
  claim every row: Row { result.has(row) == yields(db, query, row) }

  metered_rows_of(db, query, _ => {})
}

// Tells `spend` how many steps each piece of work takes, so that it can fail to stop the work.
pub fn metered_rows_of<E>(db: Database, query: Query, spend: fn(Int) fails E) -> Set<Row> {
  require joins_form_a_tree(db, query)
  require if query.count is some(count) {
    db.links[count.link].from.table == query.table_of(db, count.node)
  }

  claim if succeeds {
    every row: Row { result.has(row) == yields(db, query, row) }
  }

  usable = usable_rows(db, query, allowed_rows(db, query, spend))
  is_shown = shown_nodes(query)
  shortlists = shortlists_of(db, query, usable, is_shown)
  var found = Set<Row>(), chosen = List.filled(query.node_count(), Size(0))

  for root_row, is_usable in usable[0] {
    invariant every row: Row {
      if found.has(row) { yields(db, query, row) }
    }

    invariant every choice: Choice {
      if is_match(db, query, choice.rows) and choice.rows[0] < root_row {
        has_output(db, query, found, choice.rows)
      }
    }

    if not is_usable { continue }
    chosen[0] = root_row
    add_combinations(db, query, usable, is_shown, shortlists, 1, edit chosen, edit found, spend)
  }

  found
}

fn joins_form_a_tree(db: Database, query: Query) -> Bool {
  every at, join in query.joins {
    join.parent <= at and db.links[join.link].from.table == query.table_of(db, join.parent)
  }
}

// For each node, marks the rows that pass its filters, and the count if that tests the node.
fn allowed_rows<E>(db: Database, query: Query, spend: fn(Int) fails E) -> List<List<Bool>> {
  proved require if query.count is some(count) {
    db.links.get(count.link)?.from.table == table_at(db, query, count.node)
  }

  claim if succeeds { are_allowed(db, query, result) }

  var allowed = filtered_rows(db, query, spend)
  count = query.count else return allowed
  passing = rows_passing(db, count, spend)
  allowed[count.node] =
    List.filled_by(passing.size, row => allowed[count.node][row] and passing[row])
  allowed
}

// For each node, marks the rows that pass its filters.
fn filtered_rows<E>(db: Database, query: Query, spend: fn(Int) fails E) -> List<List<Bool>> {
  claim if succeeds {
    result.size == query.joins.size + 1 and every node in 0..result.size {
      every row: Int { marks(result, node, row) == is_kept(db, query, node, row) }
    }
  }

  var filtered = List<List<Bool>>()
  for node in 0..query.node_count() {
    spend(db.tables[query.table_of(db, node)].row_count())
    filtered.push(kept_rows(db, query, node))
  }

  filtered
}

// Marks the rows of the tested table that pass the count.
pub fn rows_passing<E>(db: Database, count: Count, spend: fn(Int) fails E) -> List<Bool> {
  require joins_form_a_tree(db, count.counted(db))
  claim if succeeds {
    result.size == db.rows_in(db.links[count.link].from.table)
      and every row, passes in result { passes == count_holds(db, count, row) }
  }

  (link, counted) = (db.links[count.link], count.counted(db))
  usable = usable_rows(db, counted, filtered_rows(db, counted, spend))
  tallies = tallies_by_code(db, link, usable[0])
  proof tallies_are_holders(db, count, usable)

  row_count = db.tables[link.from.table].row_count()
  spend(row_count)
  List.filled_by(
    row_count,
    row => count.test.passes(count.number, tallies[db.code_across(link, row)]),
  )
}

// For each value at the link's far end, counts the marked rows that hold it. An empty cell counts
// for nobody.
fn tallies_by_code(db: Database, link: Link, is_marked: [Bool]) -> List<Size> {
  claim every code, tally in result {
    tally == holders_among(db, link, is_marked, code, db.rows_in(link.to.table))
  }

  pointers = db.column(link.to)
  var tallies = List.filled(pointers.values.size, Size(0))
  for row in 0..db.tables[link.to.table].row_count() {
    invariant every code, tally in tallies {
      tally == holders_among(db, link, is_marked, code, row)
    }

    code = pointers.codes[row]
    if is_marked[row] and code != null_code { tallies[code] += 1 }
  }

  tallies
}

// Of each node's allowed rows, keeps those that have a usable partner in each of its children. So a
// join that only filters never multiplies the rows that are visited.
fn usable_rows(db: Database, query: Query, take allowed: List<List<Bool>>) -> List<List<Bool>> {
  proved require is_tree(query) and are_allowed(db, query, allowed)
  claim is_narrowed(db, query, result, 0)

  var usable = allowed

  // A child comes after its parent, so it's finished first.
  for at, join in reverse query.joins {
    // The joins from this one on have been applied, and no row of a match has been lost.
    invariant is_narrowed(db, query, usable, at)

    spec before = usable
    link = db.links[join.link]
    for row in 0..usable[join.parent].size {
      invariant every other in 0..usable[join.parent].size {
        usable[join.parent][other]
          == (before[join.parent][other]
            and (other >= row or has_partner(db, query, before, at + 1, other)))
      }

      if not db.follow(link, row).any(partner => usable[at + 1][partner]) {
        usable[join.parent][row] = false
      }
    }

    // The parent has only lost rows that had no usable partner, and no match has one of those.
    proof narrows(db, query, before, usable, at)
  }

  usable
}

// Marks the node's rows that pass its filters.
fn kept_rows(db: Database, query: Query, node: Size) -> List<Bool> {
  claim every row: Int { (result.get(row) == true) == is_kept(db, query, node, row) }

  var kept = List.filled(db.tables[query.table_of(db, node)].row_count(), true)
  for at, filter in query.filters {
    invariant every row in 0..kept.size {
      kept[row] == every done in query.filters[..at] {
        if done.place.node == node { lets_through(db, query, done, row) }
      }
    }

    if filter.place.node != node { continue }
    codes = db.column(query.column_id(db, filter.place)).codes
    spec before = kept
    for row in 0..kept.size {
      // The rows so far have been put through this filter, and the rest are as they were.
      invariant every other in 0..kept.size {
        kept[other] == (before[other] and (other >= row or lets_through(db, query, filter, other)))
      }

      if not filter.passes(codes[row]) { kept[row] = false }
    }
  }

  kept
}

// Marks the root, and the nodes that give an output column or lead to one that does.
fn shown_nodes(query: Query) -> List<Bool> {
  proved require is_tree(query)
  claim covers_output(query, result)

  var is_shown = List.filled(query.node_count(), false)
  is_shown[0] = true
  for place in query.output { is_shown[place.node] = true }
  for at, join in reverse query.joins {
    if is_shown[at + 1] { is_shown[join.parent] = true }
  }

  is_shown
}

fn shortlists_of(db: Database, query: Query, usable: [List<Bool>], is_shown: [Bool]) -> Shortlists {
  claim are_shortlists(db, query, usable, result)

  var shortlists: Shortlists = Map()
  for at, join in query.joins {
    if not is_shown[at + 1] { continue }

    for row, is_usable in usable[join.parent] {
      if not is_usable { continue }
      partners = db.follow(db.links[join.link], row)
      if partners.size > max_scanned_partners {
        shortlists[(at + 1, row)] = partners.filter(partner => usable[at + 1][partner])
      }
    }
  }

  shortlists
}

// Adds the output for each way to choose a usable row for the shown nodes from `node` on, given the
// rows chosen so far.
fn add_combinations<E>(
  db: Database,
  query: Query,
  usable: [List<Bool>],
  is_shown: [Bool],
  shortlists: Shortlists,
  node: Size,
  edit chosen: List<Size>,
  edit found: Set<Row>,
  spend: fn(Int) fails E,
) {
  proved require is_tree(query)
    and is_narrowed(db, query, usable, 0)
    and covers_output(query, is_shown)
    and are_shortlists(db, query, usable, shortlists)
  proved require 1 <= node <= chosen.size and chosen.size == is_shown.size
  proved require is_begun(db, query, usable, is_shown, chosen, node)
  claim chosen.size == old chosen.size
    and every earlier in 0..node { chosen[earlier] == (old chosen)[earlier] }
  claim every row: Row {
    if (old found).has(row) { found.has(row) }
  }

  claim every row: Row {
    if found.has(row) { (old found).has(row) or yields(db, query, row) }
  }

  claim if succeeds {
    every choice: Choice {
      if is_match(db, query, choice.rows) and agrees(is_shown, old chosen, choice.rows, node) {
        has_output(db, query, found, choice.rows)
      }
    }
  }

  if node == is_shown.size {
    row = output_row(db, query, chosen)
    spend(steps_to_make(row))
    proof is_yielded(db, query, usable, is_shown, chosen, row)

    found.put(row)
    return
  }

  if not is_shown[node] {
    return add_combinations(
      db,
      query,
      usable,
      is_shown,
      shortlists,
      node + 1,
      edit chosen,
      edit found,
      spend,
    )
  }

  join = query.joins[node - 1]
  partners = if shortlists.get((node, chosen[join.parent])) is some(shortlist) {
    shortlist[..]
  } else {
    db.follow(db.links[join.link], chosen[join.parent])
  }

  for at, row in partners {
    invariant chosen.size == old chosen.size
      and every earlier in 0..node { chosen[earlier] == (old chosen)[earlier] }

    invariant every choice: Choice {
      if is_match(db, query, choice.rows) and agrees(is_shown, old chosen, choice.rows, node) {
        every done in 0..at {
          if partners[done] == choice.rows[node] { has_output(db, query, found, choice.rows) }
        }
      }
    }

    if not usable[node][row] { continue }
    chosen[node] = row
    add_combinations(
      db,
      query,
      usable,
      is_shown,
      shortlists,
      node + 1,
      edit chosen,
      edit found,
      spend,
    )
  }
}

fn output_row(db: Database, query: Query, chosen: [Size]) -> Row {
  claim is_output(db, query, chosen, result)

  query.output.map(place => "{db.column(query.column_id(db, place)).cell(chosen[place.node])}")
}

fn steps_to_make(row: Row) -> Int {
  max(steps_per_result_row, row.sum(cell => steps_per_result_cell + cell.size / bytes_per_step))
}
