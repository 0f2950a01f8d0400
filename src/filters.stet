// Derives filters that separate the examples.
import ./budget { Budget }
import ./columns { Code, null_code }
import ./database { Database }
import ./evidence { Evidence, WitnessId, gather_evidence }
import ./looseness { Side, side_of_filter }
import ./query { Filter, Place, Query }
import ./values { Row }

const steps_per_choice = 200

// The witnesses that pass the filters chosen so far.
data Survivors { wanted: List<List<WitnessId>>, rejected: List<WitnessId> }

type FilterSearch {
  db: read Database,
  shape: read Query,
  evidence: read Evidence,
  cells: List<List<List<Code>>>,  // By node, column and witness.
  tried: Set<List<Filter>> = Set(),
}

// Adds to `found` the shape with each set of filters that has exactly this size, fits the examples
// and needs all its filters. What's been added stays if the budget runs out.
pub fn derive_filters(
  db: Database,
  shape: Query,
  wanted: [Row],
  rejected: [Row],
  size: Int,
  edit budget: Budget,
  edit found: List<Query>,
) {
  evidence = gather_evidence(db, shape, wanted, rejected, size, edit budget) else return

  var cells = List<List<List<Code>>>()
  for node in 0..shape.node_count() {
    columns = db.tables[shape.table_of(db, node)].columns
    budget.spend(columns.size * evidence.all.size)
    cells.push(columns.map(column => evidence.all.map(witness => column.codes[witness[node]])))
  }

  var search = FilterSearch { db, shape, evidence, cells }
  survivors = Survivors { wanted: evidence.wanted, rejected: evidence.rejected }
  search.extend([], survivors, size, edit budget, edit found)
}

// Some filter has to stop the first rejected witness, so trying those that do misses nothing.
fn FilterSearch.extend(
  edit self,
  chosen: [Filter],
  survivors: Survivors,
  size_left: Int,
  edit budget: Budget,
  edit found: List<Query>,
) {
  target = survivors.rejected.first() else {
    if size_left == 0 { @finish(chosen, edit budget, edit found) }
    return
  }

  survivor_count = survivors.rejected.size + survivors.wanted.sum(witnesses => witnesses.size)
  for filter in @suggestions(survivors, target, size_left, survivor_count, edit budget) {
    still_left = size_left - @shape.filter_size(@db, filter)

    // A last filter has to stop every rejected witness, and most let one of the first few through.
    if still_left == 0
        and survivors.rejected.find_where(witness => @passes(filter, witness)) is some(at) {
      budget.spend(steps_per_choice + at)
      continue
    }

    budget.spend(steps_per_choice + survivor_count)
    narrowed = Survivors {
      wanted: survivors.wanted.map(witnesses => @passing(filter, witnesses)),
      rejected: @passing(filter, survivors.rejected),
    }

    if narrowed.wanted.any(witnesses => witnesses.is_empty()) { continue }

    filters = (chosen + [filter]).sorted_by(each => {
      (each.place.node, each.place.column, Int(each.comparison), each.code)
    })

    if @tried.add(filters) {
      @extend(filters, narrowed, still_left, edit budget, edit found)
    }
  }
}

// Returns filters that stop `target`, fit in the size that's left, and may pass the wanted rows.
fn FilterSearch.suggestions(
  self,
  survivors: Survivors,
  target: WitnessId,
  size_left: Int,
  survivor_count: Int,
  edit budget: Budget,
) -> List<Filter> {
  var filters = List<Filter>()
  for node, columns in @cells {
    for column, cells in columns {
      budget.spend(steps_per_choice + 10 * survivor_count)
      place = Place { node, column }
      wanted = survivors.wanted.map(witnesses => Set.of(witnesses.map(witness => cells[witness])))

      for code in wanted[0] {
        if wanted.all(codes => codes.has(code)) {
          filters.push(Filter { place, comparison: :equals, code })
        }
      }

      // Any `<>` stops an empty cell, so then it may be aimed at another rejected witness too.
      aimed_at = if cells[target] == null_code { survivors.rejected[..] } else { [target][..] }
      for code in Set.of(aimed_at.map(witness => cells[witness])) {
        filters.push(Filter { place, comparison: :differs, code })
      }

      if @db.column(@shape.column_id(@db, place)).kind.has_bounds() {
        for side in Side.all { filters.append(@bounds(place, side, wanted, size_left)) }
      }
    }
  }

  filters.retain(filter => {
    @shape.filter_size(@db, filter) <= size_left and not @passes(filter, target)
  })

  filters
}

// Returns bounds at the wanted witnesses' own values that keep a witness of each wanted row, from
// the tightest. A looser one only helps by leaving a later filter more witnesses to choose from.
fn FilterSearch.bounds(
  self,
  place: Place,
  side: Side,
  wanted: [Set<Code>],
  size_left: Int,
) -> List<Filter> {
  var all = Set<Code>(), tightest = Int.min_value()
  for codes in wanted {
    present = codes.filter(code => code != null_code)
    needed = present.map(code => side.setting_for(code)).min() else return []
    tightest = max(tightest, needed)
    all.add_all(present)
  }

  var keeping = all.into_list()
  keeping.retain(code => side.setting_for(code) >= tightest)
  codes = side.from_tightest(keeping)

  filters = codes.map(code => Filter { place, comparison: side.inclusive, code })
  if @shape.filter_size(@db, filters[0]) < size_left { filters } else { [filters[0]] }
}

// Adds a query that fits, unless one of its filters is needless. The examples don't say where a
// bound lies between a wanted value and a rejected one, so it also adds the other extreme of each.
fn FilterSearch.finish(self, filters: [Filter], edit budget: Budget, edit found: List<Query>) {
  budget.spend((steps_per_choice + @evidence.rejected.size * filters.size) * (filters.size + 1))
  query = Query { ..@shape, filters: copy filters }

  var loosened = List<Query>()
  for at, filter in filters {
    stopped_alone = @evidence.rejected.filter(witness => {
      filters.all(other => other == filter or @passes(other, witness))
    })

    if stopped_alone.is_empty() { return }

    if @loosest(filter, stopped_alone) is some(looser) {
      var variant = copy query
      variant.filters[at] = looser
      loosened.push(variant)
    }
  }

  found.push(query)
  found.append(loosened)
}

// If the filter is a bound, returns the loosest one that still stops these witnesses.
fn FilterSearch.loosest(self, filter: Filter, stopped: [WitnessId]) -> Filter? {
  side = try side_of_filter(filter)
  codes = stopped.map(witness => @cell(filter.place, witness)).filter(code => code != null_code)
  nearest = try codes.min_by(code => side.setting_for(code))
  Filter { ..filter, comparison: side.strict, code: nearest }
}

fn FilterSearch.cell(self, place: Place, witness: WitnessId) -> Code {
  @cells[place.node][place.column][witness]
}

fn FilterSearch.passes(self, filter: Filter, witness: WitnessId) -> Bool {
  filter.passes(@cell(filter.place, witness))
}

fn FilterSearch.passing(self, filter: Filter, witnesses: [WitnessId]) -> List<WitnessId> {
  witnesses.filter(witness => @passes(filter, witness))
}
