// Finds the row that halves those between a bound's tightest and loosest forms.
//
// A query returns each row over some span of a bound's settings, which looseness.stet defines. The
// two forms are as far as the setting can go either way before an example comes or goes. So they're
// known even if one isn't on offer, as when a simpler query has its result.
import random
import ./budget { Budget, OutOfSteps }
import ./columns { Code, null_code }
import ./database { Database }
import ./examples { Example }
import ./looseness { Side, side_of_filter, side_of_test }
import ./query { Count, Filter, Query }
import ./values { Row }
import ./witnesses { Witness, code_at, passes_filters, witnesses, witnesses_from }

// The middle of a random sample halves the rows almost as well, and keeps a question quick. The
// bounds share the steps, and one that runs out has a smaller sample.
const max_sample = 50_000
const steps_per_question = 100_000_000

// `rest` is the query without the bound's filter.
data Bound { rest: Query, part: Part, side: Side, setting: Int }

type Part = filter(Filter) | counted_filter(Count, Filter) | number(Count)

// A row is returned from the setting `from`, until just before `to`.
data Span { from: Int = Int.min_value(), to: Int = Int.max_value() }

// The choice at `at` comes or goes at the setting `edge`.
data Crossing { edge: Int, at: Size }

// Returns which of the choices to ask about. They're positions in `known`, and the queries go from
// the simplest. Unless a bound calls for another, it's the one that's listed in the middle.
pub fn middle_choice(
  db: Database,
  queries: [Query],
  examples: [Example],
  known: Set<Row>,
  choices: [Size],
) -> Size {
  listed = choices.size / 2
  bounds = queries.flat_map(query => bounds_of(query))
  if bounds.is_empty() { return listed }

  var sample = List.filled_by(choices.size, at => Size(at)), rng = random.new(0)
  rng.shuffle(edit sample)
  sample.truncate(max_sample)

  for bound in bounds {
    var between = List<Crossing>(), budget = Budget(steps_per_question / bounds.size)
    {
      (below, above) = bound.nearest_edges(db, examples, edit budget)
      for at in sample {
        edges = bound.edges(db, known.key_at(choices[at]), edit budget)
        if edges.first_where(edge => below < edge < above) is some(edge) {
          between.push(Crossing { edge, at })
        }
      }
    } catch OutOfSteps(_) {}

    // With fewer, any order of questions is as good.
    if between.size > 2 { return middle_of(between, preferred: listed) }
  }

  listed
}

// Ties, or an even number of rows, make several of them middle ones.
fn middle_of(take crossings: List<Crossing>, preferred: Size) -> Size {
  crossings.sort_by_int(crossing => crossing.edge)
  (low, high) = (crossings[(crossings.size - 1) / 2], crossings[crossings.size / 2])
  is_middle = crossings.any(each => each.at == preferred and low.edge <= each.edge <= high.edge)
  if is_middle { preferred } else { high.at }
}

fn bounds_of(query: Query) -> List<Bound> {
  var bounds = List<Bound>()
  for filter in query.filters {
    side = side_of_filter(filter) else continue
    rest = Query { ..query, filters: query.filters.filter(other => other != filter) }
    bounds.push(Bound { rest, part: :filter(filter), side, setting: side.setting_of(filter) })
  }

  count = query.count else return bounds
  if side_of_test(count.test) is some(side) {
    setting = side.setting_for(count.number)
    bounds.push(Bound { rest: query, part: :number(count), side, setting })
  }

  for filter in count.filters {
    side = side_of_filter(filter) else continue
    others = Count { ..count, filters: count.filters.filter(other => other != filter) }
    part: Part = :counted_filter(others, filter)
    bounds.push(Bound { rest: query, part, side, setting: side.setting_of(filter) })
  }

  bounds
}

// Returns the nearest edges of the examples on each side of the bound's own setting.
fn Bound.nearest_edges(self, db: Database, examples: [Example], edit budget: Budget) -> (Int, Int) {
  var below = Int.min_value(), above = Int.max_value()
  for example in examples {
    for edge in @edges(db, example.row, edit budget) {
      if edge <= @setting { below = max(below, edge) } else { above = min(above, edge) }
    }
  }

  (below, above)
}

// Returns the settings at which the row first comes and last goes, unless it never comes.
fn Bound.edges(self, db: Database, row: Row, edit budget: Budget) -> List<Int> {
  var whole: Span? = none
  for witness in witnesses(db, @rest, row, edit budget) {
    span = @span(db, witness, edit budget) else continue
    earlier = whole else span
    whole = Span { from: min(earlier.from, span.from), to: max(earlier.to, span.to) }
  }

  if whole is some(span) { [span.from, span.to] } else { [] }
}

fn Bound.span(self, db: Database, witness: Witness, edit budget: Budget) -> Span? {
  if not passes_filters(db, @rest, witness) { return none }

  match @part {
    :filter(filter) => {
      if @rest.count is some(count)
          and not count.test.passes(
            count.number,
            counted_by(db, count, witness, edit budget).size,
          ) {
        return none
      }

      Span { from: try @setting_for_cell(code_at(db, @rest, filter.place, witness)) }
    }
    :number(count) => Span {
      from: @side.setting_for(counted_by(db, count, witness, edit budget).size),
    }
    :counted_filter(count, filter) => {
      // The tally goes up by one at each of these settings.
      inside = count.counted(db)
      rises = counted_by(db, count, witness, edit budget)
        .filter_map(counted => @setting_for_cell(code_at(db, inside, filter.place, counted)))
        .sorted()

      var span = Span {}
      if count.test is :exactly | :at_least { span.from = try rises.get(count.number - 1) }
      if count.test is not :at_least and rises.size > count.number { span.to = rises[count.number] }
      if span.from < span.to { span } else { none }
    }
  }
}

// No setting passes an empty cell.
fn Bound.setting_for_cell(self, code: Code) -> Int? {
  if code == null_code { none } else { @side.setting_for(code) }
}

// Returns the rows that the count counts for this witness, with those that they're joined to.
fn counted_by(db: Database, count: Count, witness: Witness, edit budget: Budget) -> List<Witness> {
  inside = count.counted(db)
  pointing = db.follow(db.links[count.link], witness[count.node])
  var rows = witnesses_from(db, inside, pointing, [], edit budget)
  rows.retain(row => passes_filters(db, inside, row))
  rows
}
