// Why running a query gives its result. Every match has only usable rows, so none is missed. And
// a usable row has a usable partner in each child, so usable rows for the shown nodes can always be
// completed to a match.
part of evaluate

spec fn is_tree(query: Query) -> Bool {
  every at, join in query.joins { join.parent <= at }
}

spec fn marks(usable: [List<Bool>], node: Int, row: Int) -> Bool {
  0 <= node < usable.size and 0 <= row < usable[node].size and usable[node][row]
}

spec fn is_allowed(db: Database, query: Query, node: Int, row: Int) -> Bool {
  is_kept(db, query, node, row) and passes_count(db, query, node, row)
}

spec fn are_allowed(db: Database, query: Query, allowed: [List<Bool>]) -> Bool {
  allowed.size == query.joins.size + 1 and every node in 0..allowed.size {
    every row: Int {
      marks(allowed, node, row) == is_allowed(db, query, node, row)
    }
  }
}

// The rows that this node's join leads to from a row of its parent.
spec fn partners_at(db: Database, query: Query, node: Int, parent_row: Int) -> [Size] {
  join = query.joins.get(node - 1) else return []
  link = db.links.get(join.link) else return []
  db.partners(link, parent_row)
}

spec fn has_partner(
  db: Database,
  query: Query,
  usable: [List<Bool>],
  node: Int,
  parent_row: Int,
) -> Bool {
  any partner in partners_at(db, query, node, parent_row) { marks(usable, node, partner) }
}

// What's known of `usable` once the joins from `from` on have been applied to it.
spec fn is_narrowed(db: Database, query: Query, usable: [List<Bool>], from: Int) -> Bool {
  usable.size == query.joins.size + 1
    and (every node in 0..usable.size {
      every row in 0..usable[node].size {
        if usable[node][row] { is_allowed(db, query, node, row) }
      }
    })
    and (every at, join in query.joins {
      every row: Int {
        if at >= from and marks(usable, join.parent, row) {
          has_partner(db, query, usable, at + 1, row)
        }
      }
    })
    and every choice: Choice {
      if is_match(db, query, choice.rows) {
        every node in 0..usable.size { marks(usable, node, choice.rows[node]) }
      }
    }
}

proof fn narrows(db: Database, query: Query, before: [List<Bool>], after: [List<Bool>], at: Int) {
  require is_tree(query), 0 <= at < query.joins.size, is_narrowed(db, query, before, at + 1)
  require after.size == before.size
  require every node in 0..after.size {
    node == query.joins[at].parent or after[node] == before[node]
  }

  require after[query.joins[at].parent].size == before[query.joins[at].parent].size
  require every row in 0..after[query.joins[at].parent].size {
    after[query.joins[at].parent][row]
      == (before[query.joins[at].parent][row] and has_partner(db, query, before, at + 1, row))
  }

  claim is_narrowed(db, query, after, at)
}

// A shortlist has only partners of its row, and all those that are usable.
spec fn are_shortlists(
  db: Database,
  query: Query,
  usable: [List<Bool>],
  shortlists: Shortlists,
) -> Bool {
  every key, listed in shortlists {
    (every partner in listed { partners_at(db, query, key.0, key.1).has(partner) })
      and every partner in partners_at(db, query, key.0, key.1) {
        if marks(usable, key.0, partner) { listed.has(partner) }
      }
  }
}

spec fn covers_output(query: Query, is_shown: [Bool]) -> Bool {
  is_rooted(query, is_shown)
    and every place in query.output { place.node < is_shown.size and is_shown[place.node] }
}

// The root is shown, and so is the parent of each node that is.
spec fn is_rooted(query: Query, is_shown: [Bool]) -> Bool {
  is_shown.size == query.joins.size + 1 and is_shown[0] and every at, join in query.joins {
    if is_shown[at + 1] { join.parent < is_shown.size and is_shown[join.parent] }
  }
}

// Each shown node before `count` has a usable row, to which its join leads.
spec fn is_begun(
  db: Database,
  query: Query,
  usable: [List<Bool>],
  is_shown: [Bool],
  chosen: [Size],
  count: Int,
) -> Bool {
  count <= is_shown.size and count <= chosen.size and every node in 0..count {
    if is_shown[node] {
      marks(usable, node, chosen[node])
        and (node == 0
          or (query.joins.get(node - 1) is some(join)
            and join.parent < node
            and partners_at(db, query, node, chosen[join.parent]).has(chosen[node])))
    }
  }
}

// The shown nodes before `count` have the same rows in both.
spec fn agrees(is_shown: [Bool], chosen: [Size], rows: [Int], count: Int) -> Bool {
  count <= is_shown.size
    and count <= chosen.size
    and count <= rows.size
    and every node in 0..count {
      if is_shown[node] { chosen[node] == rows[node] }
    }
}

spec fn is_output(db: Database, query: Query, chosen: [Size], row: Row) -> Bool {
  row.size == query.output.size and every at, place in query.output {
    place.node < chosen.size and cell_at(db, query, place, chosen[place.node]) == row[at]
  }
}

spec fn has_output(db: Database, query: Query, found: Set<Row>, rows: [Int]) -> Bool {
  every row: Row {
    if shows(db, query, rows, row) { found.has(row) }
  }
}

// The first `count` rows of a match: the chosen row of a shown node, or else any usable partner.
spec fn completed(
  db: Database,
  query: Query,
  usable: [List<Bool>],
  is_shown: [Bool],
  chosen: [Size],
  count: Int,
) -> [Int] {
  decreases count
  claim result.size == max(count, 0)

  if count <= 0 { return [] }
  node = count - 1
  earlier = completed(db, query, usable, is_shown, chosen, node)
  if is_shown.get(node) == true { return earlier + [Int(chosen.get(node) else 0)] }

  parent_row = earlier.get(query.joins.get(node - 1)?.parent else 0) else 0
  partners = partners_at(db, query, node, parent_row)
  earlier + [Int(partners.first_where(partner => marks(usable, node, partner)) else 0)]
}

proof fn completes(
  db: Database,
  query: Query,
  usable: [List<Bool>],
  is_shown: [Bool],
  chosen: [Size],
  count: Int,
) {
  require is_tree(query), is_narrowed(db, query, usable, 0), is_rooted(query, is_shown)
  require is_begun(db, query, usable, is_shown, chosen, is_shown.size), 0 <= count <= is_shown.size
  decreases count

  spec rows = completed(db, query, usable, is_shown, chosen, count)
  claim agrees(is_shown, chosen, rows, count)
  claim every node in 0..count { marks(usable, node, rows[node]) }
  claim every node in 1..count { is_joined(db, query, rows, node) }

  if count > 0 { completes(db, query, usable, is_shown, chosen, count - 1) }
}

proof fn is_yielded(
  db: Database,
  query: Query,
  usable: [List<Bool>],
  is_shown: [Bool],
  chosen: [Size],
  row: Row,
) {
  require is_tree(query), is_narrowed(db, query, usable, 0), covers_output(query, is_shown)
  require is_begun(db, query, usable, is_shown, chosen, is_shown.size),
    is_output(db, query, chosen, row)
  claim yields(db, query, row)

  completes(db, query, usable, is_shown, chosen, is_shown.size)
  choice = Choice { rows: completed(db, query, usable, is_shown, chosen, is_shown.size) }
  prove is_match(db, query, choice.rows)
  prove shows(db, query, choice.rows, row)
}

// With no count of its own, a query's usable root rows are just those that begin a combination.
proof fn roots_are_counted(db: Database, query: Query, usable: [List<Bool>]) {
  require is_tree(query), query.count is none, is_narrowed(db, query, usable, 0)
  claim every row: Int { marks(usable, 0, row) == is_counted(db, query, row) }

  prove every row: Size {
    if marks(usable, 0, row) { is_counted(db, query, row) }
  } by {
    if marks(usable, 0, row) { root_is_counted(db, query, usable, row) }
  }
}

proof fn root_is_counted(db: Database, query: Query, usable: [List<Bool>], row: Size) {
  require is_tree(query), is_narrowed(db, query, usable, 0), marks(usable, 0, row)
  claim is_counted(db, query, row)

  spec is_shown = range_list(0, usable.size).map(node => node == 0)
  spec chosen = range_list(0, usable.size).map(_ => row)
  completes(db, query, usable, is_shown, chosen, usable.size)
  choice = Choice { rows: completed(db, query, usable, is_shown, chosen, usable.size) }
  prove is_combination(db, query, choice.rows) and choice.rows[0] == row
}

// How many of the first `count` rows at the link's far end are marked, and hold this value.
spec fn holders_among(db: Database, link: Link, is_marked: [Bool], code: Int, count: Int) -> Int {
  range_list(0, count).count(row => {
    code != null_code
      and db.column_at(link.to.table, link.to.column)?.codes.get(row) == code
      and is_marked.get(row) == true
  })
}

// A row's tally is the number of usable rows that hold its key.
proof fn tallies_are_holders(db: Database, count: Count, usable: [List<Bool>]) {
  require count.link < db.links.size
  require is_tree(inside(db, count)), is_narrowed(db, inside(db, count), usable, 0)

  spec link = db.links[count.link]
  claim every row: Int {
    if db.code_at_far_end(link, row) is some(code) {
      tally_of(db, count, row)
        == holders_among(db, link, usable[0], code, db.rows_in(link.to.table))
    }
  }

  roots_are_counted(db, inside(db, count), usable)
}
