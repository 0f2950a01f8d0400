// Lists the filters that tell some witnesses apart, each with those that it passes, so that trying
// several together is just intersecting sets.
import bitset { BitSet }
import ./budget { Budget }
import ./columns { Code, null_code }
import ./database { Database }
import ./looseness { Side, side_of_filter }
import ./query { Comparison, Filter, Place, Query }
import ./witnesses { Witness }

const steps_per_cell = 20
const steps_per_sieve = 50

// A set takes a step for this many witnesses, so that the steps bound its memory too.
const witnesses_per_step = 16

pub data Sieve {
  filter: Filter,
  size: Int,
  passed: BitSet,  // By witness number.
}

// Says whether this is the same bound as `other`, but for its value.
pub fn Sieve.is_bound_like(self, other: Sieve) -> Bool {
  side_of_filter(@filter) is not none
    and other.filter.comparison == @filter.comparison
    and other.filter.place == @filter.place
}

// Returns the filters of at most this size that compare with a value of the witnesses, in the order
// that a query lists them. A column's lower bounds go from the tightest, and so do its upper ones.
pub fn sieves_for(
  db: Database,
  shape: Query,
  all: [Witness],
  max_size: Int,
  edit budget: Budget,
) -> List<Sieve> {
  var sieves = List<Sieve>()
  if max_size < 1 { return sieves }

  for node in 0..shape.node_count() {
    for at, column in db.tables[shape.table_of(db, node)].columns {
      budget.spend(steps_per_sieve + steps_per_cell * all.size)
      var holders = Map<Code, List<Size>>()
      for number, witness in all {
        holders.get_or_insert(column.codes[witness[node]], []).push(number)
      }

      place = Place { node, column: at }
      size_with = shape.filter_size(db, Filter { place, comparison: :equals, code: null_code + 1 })
      codes = holders.keys().filter(code => code == null_code or size_with <= max_size).sorted()
      budget.spend(4 * codes.size * (steps_per_sieve + all.size / witnesses_per_step))

      for (comparison, code, passed) in take tests_of(
        codes,
        holders,
        all.size,
        column.kind.has_bounds(),
      ) {
        filter = Filter { place, comparison, code }
        sieves.push(Sieve { filter, size: shape.filter_size(db, filter), passed })
      }
    }
  }

  sieves
}

// Returns each comparison with each of the codes, and the witnesses that pass it.
fn tests_of(
  codes: [Code],
  holders: Map<Code, List<Size>>,
  witness_count: Size,
  is_ordered: Bool,
) -> List<(Comparison, Code, BitSet)> {
  var tests = List<(Comparison, Code, BitSet)>()
  for code in codes { tests.push((:equals, code, BitSet.of(holders[code]))) }

  if is_ordered {
    values = codes.filter(code => code != null_code)
    for side in Side.all {
      var passed = BitSet()
      for code in side.from_tightest(copy values) {
        for number in holders[code] { passed.add(number) }
        tests.push((side.inclusive, code, passed))
      }
    }
  }

  empty = if holders.get(null_code) is some(numbers) { BitSet.of(numbers) } else { BitSet() }
  present = empty.complement(witness_count)
  for code in codes {
    var passed = copy present
    for number in holders[code] { passed.remove(number) }
    tests.push((:differs, code, passed))
  }

  tests
}
