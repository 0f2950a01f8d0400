// Proposes shapes: queries with their joins and output columns, but no filters yet.
import ./budget { Budget, OutOfSteps }
import ./database { ColumnId, Database, Link }
import ./query { Join, Place, Query }
import ./values { Row }
import ./witnesses { witnesses }

const steps_per_tree = 50

// For each position in the wanted rows, returns the columns that hold all the values there.
pub fn likely_columns(db: Database, wanted: [Row]) -> List<List<ColumnId>> {
  require not wanted.is_empty()

  List.filled_by(wanted[0].size, position => {
    db.columns_holding(wanted.map(row => "{row[position]}"))
  })
}

// Where to look for the wanted rows. Every choice of columns is tested together with the cell at
// `rarest`, such as a name among yeses and nos, since that rules out the most.
pub data Leads { likely: List<List<ColumnId>>, rarest: Size }

pub fn Leads.new(db: Database, wanted: [Row]) -> Leads {
  likely = likely_columns(db, wanted)
  shares = List.filled_by(likely.size, position => {
    likely[position].sum(id => {
      holders = wanted.sum(row => db.column(id).rows_with(row[position]).size)
      F64(holders) / F64(db.tables[id.table].row_count())
    })
  })

  Leads { likely, rarest: shares.find_min_by(share => share) else panic("a row has a cell") }
}

// Visits each shape with exactly this many joins that can produce every wanted row. Its root gives
// the first output column.
pub fn each_shape(
  db: Database,
  wanted: [Row],
  leads: Leads,
  join_count: Size,
  edit budget: Budget,
  visit: fn(Query, edit Budget) fails OutOfSteps,
) {
  for first in leads.likely[0] {
    start = Query { root: first.table, output: [Place { node: 0, column: first.column }] }
    each_tree(db, start, join_count, _ => true, edit budget, (tree, edit left) => {
      later = leads.likely[1..]
      left.spend(later.size)
      if not later.all(ids => ids.any(id => uses_table(db, tree, id.table))) { return }

      // The tree already has the first cell's column, so if that's the rarest it needs no opening.
      search = OutputSearch { db, wanted, leads }
      if leads.rarest == 0 { return search.each_output(tree, edit left, visit) }

      rarest_places = search.places_for(tree, leads.rarest)
      search.each_opening(tree, rarest_places, edit left, (opening, edit rest) => {
        search.each_output(opening, edit rest, visit)
      })
    })
  }
}

fn uses_table(db: Database, tree: Query, table: Size) -> Bool {
  tree.root == table or tree.joins.any(join => db.links[join.link].to.table == table)
}

// Adds `count` joins in every way that follows each reference at most once. They're added in order
// of their parents and links, so that no tree is visited twice.
pub fn each_tree(
  db: Database,
  tree: Query,
  count: Size,
  may_follow: fn(Link) -> Bool,
  edit budget: Budget,
  visit: fn(Query, edit Budget) fails OutOfSteps,
) {
  budget.spend(steps_per_tree + tree.node_count() * db.links.size)
  if count == 0 { return visit(tree, edit budget) }

  for parent in 0..tree.node_count() {
    for at, link in db.links {
      if link.from.table != tree.table_of(db, parent) or not may_follow(link) { continue }
      if tree.joins.last() is some(last) and (parent, at) < (last.parent, last.link) { continue }
      if tree.joins.any(join => db.links[join.link].reference == link.reference) { continue }

      var grown = copy tree
      grown.joins.push(Join { parent, link: at })
      each_tree(db, grown, count - 1, may_follow, edit budget, visit)
    }
  }
}

// Chooses a tree's output columns, one cell of the wanted rows after another.
type OutputSearch { db: read Database, wanted: [Row], leads: read Leads }

// Chooses the columns up to and including the rarest cell's. That one has to be among
// `rarest_places`, and the choices before it are given up as soon as they've ruled those out.
fn OutputSearch.each_opening(
  self,
  shape: Query,
  rarest_places: [Place],
  edit budget: Budget,
  visit: fn(Query, edit Budget) fails OutOfSteps,
) {
  if shape.output.size == @leads.rarest {
    for place in rarest_places { visit(with_output(shape, place) else continue, edit budget) }
    return
  }

  // With just one place to go on to, the test can wait.
  places = @places_for(shape, shape.output.size)
  possible = rarest_places.filter(place => {
    places.size == 1 or @gives_rarest_cells(shape, place, edit budget)
  })

  if possible.is_empty() { return }
  for place in places {
    @each_opening(with_output(shape, place) else continue, possible, edit budget, visit)
  }
}

// Says whether this place has each wanted row's rarest cell, along with the cells chosen so far.
fn OutputSearch.gives_rarest_cells(self, shape: Query, place: Place, edit budget: Budget) -> Bool {
  ahead = Query { ..shape, output: shape.output + [place] }
  @wanted.all(row => {
    cells = row[..shape.output.size] + [row[@leads.rarest]]
    not witnesses(@db, ahead, cells, edit budget).is_empty()
  })
}

// Chooses the remaining columns, and gives up on a choice as soon as it loses a wanted row.
fn OutputSearch.each_output(
  self,
  shape: Query,
  edit budget: Budget,
  visit: fn(Query, edit Budget) fails OutOfSteps,
) {
  is_complete = shape.output.size == @leads.likely.size

  // One column by itself may match most of a table, so it isn't worth testing early.
  if is_complete or shape.output.size > 1 {
    if @wanted.any(row => witnesses(@db, shape, row, edit budget).is_empty()) { return }
  }

  if is_complete { return visit(shape, edit budget) }
  for place in @places_for(shape, shape.output.size) {
    @each_output(with_output(shape, place) else continue, edit budget, visit)
  }
}

// Returns each place where the tree has a likely column for the cell at this position.
fn OutputSearch.places_for(self, tree: Query, position: Size) -> List<Place> {
  var places = List<Place>()
  for id in @leads.likely[position] {
    for node in 0..tree.node_count() {
      if tree.table_of(@db, node) == id.table { places.push(Place { node, column: id.column }) }
    }
  }

  places
}

// No query outputs a column twice.
fn with_output(shape: Query, place: Place) -> Query? {
  if shape.output.has(place) { return none }
  Query { ..shape, output: shape.output + [place] }
}
