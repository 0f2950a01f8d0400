// Derives filters that separate the examples. A set of filters fits a shape if it passes some
// witness of each wanted row, and no witness of any rejected row.
import ./budget { Budget }
import ./columns { Code, null_code }
import ./database { Database }
import ./query { Comparison, Filter, Place, Query }
import ./values { Row }
import ./witnesses { Witness, witnesses }

const steps_per_choice = 200

// The witnesses that pass the filters chosen so far, by number.
data Survivors { wanted: List<List<Size>>, rejected: List<Size> }

type Deriver {
  db: read Database,
  shape: read Query,
  cells: List<List<List<Code>>>,  // By node, column and witness number.
  all_rejected: List<Size>,
  tried: Set<List<Filter>> = Set(),
}

// Adds to `found` the shape with each set of filters that has exactly this size, fits the examples
// and needs all its filters. What's been added stays if the budget runs out.
pub fn derive_filters(
  db: Database,
  shape: Query,
  wanted: [Row],
  rejected: [Row],
  size: Int,
  edit budget: Budget,
  edit found: List<Query>,
) {
  var all = List<Witness>()
  var survivors = Survivors { wanted: [], rejected: [] }
  for row in rejected {
    survivors.rejected.append(number_off(witnesses(db, shape, row, edit budget), edit all))
  }

  if survivors.rejected.is_empty() != (size == 0) { return }
  for row in wanted {
    survivors.wanted.push(number_off(witnesses(db, shape, row, edit budget), edit all))
  }

  var cells = List<List<List<Code>>>()
  for node in 0..shape.node_count() {
    columns = db.tables[shape.table_of(db, node)].columns
    budget.spend(columns.size * all.size)
    cells.push(columns.map(column => all.map(witness => column.codes[witness[node]])))
  }

  var deriver = Deriver { db, shape, cells, all_rejected: survivors.rejected }
  deriver.extend([], survivors, size, edit budget, edit found)
}

// Appends the witnesses to `all`, and returns their positions there.
pub fn number_off(take more: List<Witness>, edit all: List<Witness>) -> List<Size> {
  numbers = List.filled_by(more.size, at => Size(all.size + at))
  all.append(more)
  numbers
}

// Some filter has to stop the first rejected witness, so trying those that do misses nothing.
fn Deriver.extend(
  edit self,
  chosen: [Filter],
  survivors: Survivors,
  size_left: Int,
  edit budget: Budget,
  edit found: List<Query>,
) {
  target = survivors.rejected.first() else {
    if size_left == 0 { @finish(chosen, edit budget, edit found) }
    return
  }

  survivor_count = survivors.rejected.size + survivors.wanted.sum(numbers => numbers.size)
  for filter in @suggestions(survivors, target, size_left, survivor_count, edit budget) {
    still_left = size_left - @shape.filter_size(@db, filter)

    // A last filter has to stop every rejected witness, and most let one of the first few through.
    if still_left == 0
        and survivors.rejected.find_where(number => @passes(filter, number)) is some(at) {
      budget.spend(steps_per_choice + at)
      continue
    }

    budget.spend(steps_per_choice + survivor_count)
    narrowed = Survivors {
      wanted: survivors.wanted.map(numbers => @passing(filter, numbers)),
      rejected: @passing(filter, survivors.rejected),
    }

    if narrowed.wanted.any(numbers => numbers.is_empty()) { continue }

    filters = (chosen + [filter]).sorted_by(each => {
      (each.place.node, each.place.column, Int(each.comparison), each.code)
    })

    if @tried.add(filters) {
      @extend(filters, narrowed, still_left, edit budget, edit found)
    }
  }
}

// Returns filters that stop `target`, fit in the size that's left, and may pass the wanted rows.
fn Deriver.suggestions(
  self,
  survivors: Survivors,
  target: Size,
  size_left: Int,
  survivor_count: Int,
  edit budget: Budget,
) -> List<Filter> {
  var filters = List<Filter>()
  for node, columns in @cells {
    for column, cells in columns {
      budget.spend(steps_per_choice + 10 * survivor_count)
      place = Place { node, column }
      wanted = survivors.wanted.map(numbers => Set.of(numbers.map(number => cells[number])))

      for code in wanted[0] {
        if wanted.all(codes => codes.has(code)) {
          filters.push(Filter { place, comparison: :equals, code })
        }
      }

      // Any `<>` stops an empty cell, so then it may be aimed at another rejected witness too.
      aimed_at = if cells[target] == null_code { survivors.rejected[..] } else { [target][..] }
      for code in Set.of(aimed_at.map(number => cells[number])) {
        filters.push(Filter { place, comparison: :differs, code })
      }

      if @db.column(@shape.column_id(@db, place)).kind.has_bounds() {
        filters.append(@bounds(place, :at_least, wanted, size_left))
        filters.append(@bounds(place, :at_most, wanted, size_left))
      }
    }
  }

  filters.retain(filter => {
    @shape.filter_size(@db, filter) <= size_left and not @passes(filter, target)
  })

  filters
}

// Returns bounds at the wanted witnesses' own values that keep a witness of each wanted row, from
// the tightest. A looser one only helps by leaving a later filter more witnesses to choose from.
fn Deriver.bounds(
  self,
  place: Place,
  comparison: Comparison,
  wanted: [Set<Code>],
  size_left: Int,
) -> List<Filter> {
  var all = Set<Code>(), reaches = List<Int>()
  for codes in wanted {
    present = codes.filter(code => code != null_code)
    reaches.push(present.map(code => tightness(comparison, code)).max() else return [])
    all.add_all(present)
  }

  limit = reaches.min() else panic("there's a wanted row")
  var codes = all.into_list().filter(code => tightness(comparison, code) <= limit)
  codes.sort_by_int(code => -tightness(comparison, code))

  filters = codes.map(code => Filter { place, comparison, code })
  if @shape.filter_size(@db, filters[0]) < size_left { filters } else { [filters[0]] }
}

fn tightness(comparison: Comparison, code: Code) -> Int {
  if comparison is :at_least { code } else { -code }
}

// Adds a query that fits, unless one of its filters is needless. The examples don't say where a
// bound lies between a wanted value and a rejected one, so it also adds the other extreme of each.
fn Deriver.finish(self, filters: [Filter], edit budget: Budget, edit found: List<Query>) {
  budget.spend((steps_per_choice + @all_rejected.size * filters.size) * (filters.size + 1))
  query = Query { ..@shape, filters: copy filters }

  var loosened = List<Query>()
  for at, filter in filters {
    stopped_alone = @all_rejected.filter(number => {
      filters.all(other => other == filter or @passes(other, number))
    })

    if stopped_alone.is_empty() { return }

    if @loosest(filter, stopped_alone) is some(looser) {
      var variant = copy query
      variant.filters[at] = looser
      loosened.push(variant)
    }
  }

  found.push(query)
  found.append(loosened)
}

// If the filter is a bound, returns the loosest one that still stops these witnesses.
fn Deriver.loosest(self, filter: Filter, stopped: [Size]) -> Filter? {
  codes = stopped.map(number => @cell(filter.place, number)).filter(code => code != null_code)

  match filter.comparison {
    :at_least => Filter { ..filter, comparison: :above, code: try codes.max() }
    :at_most => Filter { ..filter, comparison: :below, code: try codes.min() }
    :equals | :differs | :above | :below => none
  }
}

fn Deriver.cell(self, place: Place, number: Size) -> Code {
  @cells[place.node][place.column][number]
}

fn Deriver.passes(self, filter: Filter, number: Size) -> Bool {
  filter.passes(@cell(filter.place, number))
}

fn Deriver.passing(self, filter: Filter, numbers: [Size]) -> List<Size> {
  numbers.filter(number => @passes(filter, number))
}
