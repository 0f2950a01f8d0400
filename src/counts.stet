// Derives a count, and the filters inside and beside it, that separate the examples.
//
// A filter beside the count stops witnesses, and one inside it stops the rows that they count.
// While the examples don't fit, some of those are to blame, and any filters that do fit have to
// stop one of them. So trying just the filters that do misses nothing. The count's N is worked out
// last.
import bitset { BitSet }
import ./budget { Budget }
import ./database { Database }
import ./evidence { Evidence, WitnessId, gather_evidence }
import ./looseness { side_of_filter, side_of_test }
import ./query { Count, Filter, Query, Test }
import ./shapes { each_tree }
import ./sieves { Sieve, sieves_for }
import ./values { Row }
import ./witnesses { Witness, witnesses_from }

const steps_per_try = 30
const steps_per_tally = 2
const steps_per_witness = 20
const steps_per_proposal = 200

// A set is gone through this many members at a time.
const members_per_step = 64

// A filter's position among those that could go beside the count, followed by those inside it.
type SieveId = Size

// Some of the witnesses, and some of the rows that they count.
data Selection { witnesses: BitSet, rows: BitSet }

// A test and its N, which is always called `number`, with the filters that go with them.
data Plan { chosen: List<SieveId>, test: Test, number: Size }

type CountSearch {
  shape: read Query,
  evidence: read Evidence,
  count: Count,               // Its node, link and joins.
  spans: List<(Size, Size)>,  // For each witness, the range of the rows that it counts.
  row_count: Size,
  beside: [Sieve],
  inside: List<Sieve>,
  inseparable: [WitnessId],
}

// Adds to `found` the shape with each count and filters that have exactly this size, fit the
// examples and are all needed. What's been added stays if the budget runs out.
pub fn derive_counts(
  db: Database,
  shape: Query,
  wanted: [Row],
  rejected: [Row],
  size: Int,
  edit budget: Budget,
  edit found: List<Query>,
) {
  bare_counts = counts_on(db, shape)
  if bare_counts.is_empty() { return }
  evidence = gather_evidence(db, shape, wanted, rejected, size, edit budget) else return
  beside = sieves_for(db, shape, evidence.all, size - Test.not_exists.size, edit budget)

  for bare in bare_counts {
    budget.spend(steps_per_witness * evidence.all.size)
    inseparable = inseparable_witnesses(evidence, bare.node)

    // The test takes some of the size, and so does a filter that stops those witnesses.
    room = size - Test.not_exists.size - if inseparable.is_empty() { 0 } else { 1 }
    own = db.links[bare.link].reference
    for join_count in 0..=room {
      each_tree(
        db,
        bare.counted(db),
        join_count,
        link => not link.is_backward and link.reference != own,
        edit budget,
        (tree, edit left) => {
          count = Count { ..bare, joins: tree.joins }
          search = CountSearch(
            db,
            shape,
            evidence,
            beside,
            count,
            inseparable,
            room - join_count,
            edit left,
          )
          search.derive(size - join_count, edit left, edit found)
        },
      )
    }
  }
}

// Returns a count for each of the shape's nodes and each reference that points at its table.
fn counts_on(db: Database, shape: Query) -> List<Count> {
  var counts = List<Count>()
  for node in 0..shape.node_count() {
    for at, link in db.links {
      if link.is_backward and link.from.table == shape.table_of(db, node) {
        counts.push(Count { node, link: at })
      }
    }
  }

  counts
}

// Returns the rejected witnesses that no count on this node can stop, since a wanted row can't do
// without the stored row that they have there.
fn inseparable_witnesses(evidence: Evidence, node: Size) -> List<WitnessId> {
  var needed = Set<Size>()
  for witnesses in evidence.wanted {
    row = evidence.all[witnesses[0]][node]
    if witnesses.all(witness => evidence.all[witness][node] == row) { needed.add(row) }
  }

  evidence.rejected.filter(witness => needed.has(evidence.all[witness][node]))
}

// `room` is the most size that the filters inside the count can have.
fn CountSearch.new(
  db: Database,
  shape: Query,
  evidence: Evidence,
  beside: [Sieve],
  count: Count,
  inseparable: [WitnessId],
  room: Int,
  edit budget: Budget,
) -> CountSearch {
  counted = count.counted(db)
  budget.spend(steps_per_witness * evidence.all.size)

  var rows = List<Witness>(), span_of = Map<Size, (Size, Size)>(), spans = List<(Size, Size)>()
  for witness in evidence.all {
    tested = witness[count.node]
    if not span_of.has(tested) {
      from = rows.size
      rows.append(
        witnesses_from(db, counted, db.follow(db.links[count.link], tested), [], edit budget)
      )
      span_of[tested] = (from, rows.size)
    }

    spans.push(span_of[tested])
  }

  inside = sieves_for(db, counted, rows, room, edit budget)
  CountSearch { shape, evidence, count, spans, row_count: rows.size, beside, inside, inseparable }
}

fn CountSearch.derive(self, size: Int, edit budget: Budget, edit found: List<Query>) {
  everything = @left_by([], edit budget)

  var open = List<SieveId>()
  for id in 0..@beside.size + @inside.size {
    if @is_inside(id) or @keeps_wanted(@sieve(id).passed, edit budget) { open.push(id) }
  }

  // NOT EXISTS leaves the most size for filters, so it's the likeliest to use up the steps.
  for test in [Test.exactly, Test.at_least, Test.at_most, Test.not_exists] {
    if test.size <= size {
      @extend(test, [], everything, open, size - test.size, edit budget, edit found)
    }
  }
}

// Adds filters from `open` to those that are chosen, which leave `left`.
fn CountSearch.extend(
  self,
  test: Test,
  chosen: [SieveId],
  left: Selection,
  open: [SieveId],
  size_left: Int,
  edit budget: Budget,
  edit found: List<Query>,
) {
  if size_left == 0 {
    for number in @tightest_numbers(test, left, edit budget) {
      if @fits(test, number, left, edit budget) {
        @finish(Plan { chosen: chosen.sorted(), test, number }, edit budget, edit found)
      }
    }

    return
  }

  blamed = @blame(test, left, edit budget) else return
  budget.spend(steps_per_try + open.size * (steps_per_tally + @steps_per_set()))
  var helpful = List<SieveId>(), others = List<SieveId>()
  for id in open {
    if @sieve(id).size > size_left { continue }
    if @stops_any(id, blamed) { helpful.push(id) } else { others.push(id) }
  }

  // Once a filter has had its turn, every set that has it has been tried.
  in_turn = helpful + others
  for at, id in helpful {
    @extend(
      test,
      chosen + [id],
      @narrowed(copy left, id, edit budget),
      in_turn[at + 1..],
      size_left - @sieve(id).size,
      edit budget,
      edit found,
    )
  }
}

// Returns witnesses and rows of which more filters would have to stop one, to be of use with this
// test. It's none if they can't be.
fn CountSearch.blame(self, test: Test, left: Selection, edit budget: Budget) -> Selection? {
  reach = try @reach(left, edit budget)
  has_floor = test is :exactly | :at_least
  if has_floor and reach.most < test.lowest { return none }

  // No filter inside the count would stop these, as it can only lower their tallies.
  budget.spend(@inseparable.size)
  stubborn = @inseparable.first_where(witness => left.witnesses.has(witness))
    else if has_floor { none } else { @first_passing(test, test.lowest, left, edit budget) }
  if stubborn is some(witness) {
    return Selection { witnesses: BitSet.of([witness]), rows: BitSet() }
  }

  // Where nothing is singled out, any filter may lead to another N that fits.
  heaviest = @evidence.wanted[reach.heaviest]
  match test {
    :not_exists => {
      if reach.least == 0 { return none }
      Selection { witnesses: BitSet(), rows: @first_rows(heaviest, 1, left, edit budget) }
    }
    :exactly => {
      if reach.least <= reach.most { return left }
      Selection {
        witnesses: BitSet(),
        rows: @first_rows(heaviest, reach.most + 1, left, edit budget),
      }
    }
    :at_least => {
      witness = @first_passing(test, reach.most, left, edit budget) else return left
      Selection {
        witnesses: BitSet.of([witness]),
        rows: @first_rows([witness], reach.most, left, edit budget),
      }
    }
    :at_most => {
      witness = @first_passing(test, reach.least, left, edit budget) else return left
      tally = @tally(witness, left, edit budget)
      Selection {
        witnesses: BitSet.of([witness]),
        rows: @first_rows(heaviest, tally, left, edit budget),
      }
    }
  }
}

// Each wanted row has a witness whose tally is at most `least`, and one whose tally is at least
// `most`. The wanted row at `heaviest` has none below `least`.
data Reach { least: Size, most: Size, heaviest: Size }

// Returns none if a wanted row has no witness left.
fn CountSearch.reach(self, left: Selection, edit budget: Budget) -> Reach? {
  var reach = Reach { least: 0, most: @row_count, heaviest: 0 }
  for at, witnesses in @evidence.wanted {
    budget.spend(witnesses.size)
    var range: (Size, Size)? = none
    for witness in witnesses {
      if not left.witnesses.has(witness) { continue }
      tally = @tally(witness, left, edit budget)
      (low, high) = range else (tally, tally)
      range = (min(low, tally), max(high, tally))
    }

    (low, high) = try range
    if low > reach.least { (reach.least, reach.heaviest) = (low, at) }
    reach.most = min(reach.most, high)
  }

  reach
}

// Returns each N that could be the tightest with which the test keeps the wanted rows.
fn CountSearch.tightest_numbers(
  self,
  test: Test,
  left: Selection,
  edit budget: Budget,
) -> List<Size> {
  var numbers: List<Size> = match test {
    :not_exists => [0]
    :exactly => @evidence.wanted[0].map(witness => @tally(witness, left, edit budget)).sorted()
    :at_least => [(@reach(left, edit budget) else return []).most]
    :at_most => [max((@reach(left, edit budget) else return []).least, test.lowest)]
  }

  numbers.dedup()
  numbers.retain(number => number >= test.lowest)
  numbers
}

fn CountSearch.fits(self, test: Test, number: Size, left: Selection, edit budget: Budget) -> Bool {
  @first_passing(test, number, left, edit budget) is none and @evidence.wanted.all(witnesses => {
    witnesses.any(witness => @passes(witness, test, number, left, edit budget))
  })
}

// Returns the first rejected witness that gets through.
fn CountSearch.first_passing(
  self,
  test: Test,
  number: Size,
  left: Selection,
  edit budget: Budget,
) -> WitnessId? {
  @evidence.rejected.first_where(witness => @passes(witness, test, number, left, edit budget))
}

fn CountSearch.passes(
  self,
  witness: WitnessId,
  test: Test,
  number: Size,
  left: Selection,
  edit budget: Budget,
) -> Bool {
  budget.spend(1)
  left.witnesses.has(witness) and test.passes(number, @tally(witness, left, edit budget))
}

fn CountSearch.tally(self, witness: WitnessId, left: Selection, edit budget: Budget) -> Size {
  (from, to) = @spans[witness]
  budget.spend(steps_per_tally + (to - from) / members_per_step)
  left.rows.count_in(from, to)
}

// Returns this many of the rows that each of these witnesses still counts, if it's left itself. Its
// tally can't go below that many unless one of them is stopped.
fn CountSearch.first_rows(
  self,
  witnesses: [WitnessId],
  many: Size,
  left: Selection,
  edit budget: Budget,
) -> BitSet {
  var rows = BitSet()
  for witness in witnesses {
    budget.spend(1 + many)
    if not left.witnesses.has(witness) { continue }

    var from = @spans[witness].0
    for _ in 0..many {
      row = left.rows.first_from(from) else panic("the witness counts that many")
      rows.add(row)
      from = row + 1
    }
  }

  rows
}

fn CountSearch.keeps_wanted(self, passed: BitSet, edit budget: Budget) -> Bool {
  @evidence.wanted.all(witnesses => {
    budget.spend(witnesses.size)
    witnesses.any(witness => passed.has(witness))
  })
}

// Adds the query for a plan that fits, if its bounds are the tightest that do. The examples don't
// say where between two values a bound or N lies, so it also adds the other extreme of each.
fn CountSearch.finish(self, plan: Plan, edit budget: Budget, edit found: List<Query>) {
  for at in 0..plan.chosen.size {
    if @with_bound_moved(plan, at, -1) is some(tighter) and @plan_fits(tighter, edit budget) {
      return
    }
  }

  if not @needs_every_part(plan, edit budget) { return }
  budget.spend(steps_per_proposal * (plan.chosen.size + 2))
  filters = plan.chosen.map(id => @sieve(id).filter)
  found.push(@query(plan, filters))

  other_end = Plan { ..plan, number: @loosest_number(plan, edit budget) }
  if other_end != plan and @needs_every_part(other_end, edit budget) {
    found.push(@query(other_end, filters))
  }

  for at in 0..plan.chosen.size {
    (looser, bound) = @loosest_bound(plan, at, edit budget) else continue
    if not @needs_every_part(looser, edit budget) { continue }

    var loosened = copy filters
    loosened[at] = bound
    found.push(@query(plan, loosened))
  }
}

fn CountSearch.needs_every_part(self, plan: Plan, edit budget: Budget) -> Bool {
  left = @left_by(plan.chosen, edit budget)
  budget.spend(@evidence.rejected.size)
  needs_count = @evidence.rejected.any(witness => left.witnesses.has(witness))

  needs_count and not plan.chosen.any(dropped => {
    @plan_fits(Plan { ..plan, chosen: plan.chosen.filter(other => other != dropped) }, edit budget)
  })
}

// If the test is a bound, returns the loosest N that still stops the rejected witnesses.
fn CountSearch.loosest_number(self, plan: Plan, edit budget: Budget) -> Size {
  left = @left_by(plan.chosen, edit budget)
  stopped = @evidence.rejected.filter(witness => left.witnesses.has(witness))
  tallies = stopped.map(witness => @tally(witness, left, edit budget))

  side = side_of_test(plan.test) else return plan.number
  nearest = tallies.map(tally => side.setting_for(tally)).min() else panic("the count is needed")
  max(side.value_at(nearest - 1), plan.test.lowest)
}

// If the filter is a bound, returns the loosest plan that still fits, and the strict bound that
// stops just short of the next value.
fn CountSearch.loosest_bound(self, plan: Plan, at: Size, edit budget: Budget) -> (Plan, Filter)? {
  side = try side_of_filter(@sieve(plan.chosen[at]).filter)
  var loosest = copy plan
  loop {
    next = try @with_bound_moved(loosest, at, 1)
    if not @plan_fits(next, edit budget) {
      return (loosest, Filter { ..@sieve(next.chosen[at]).filter, comparison: side.strict })
    }

    loosest = next
  }
}

// If the filter is a bound, moves it to the next looser value, or with -1 to the next tighter one.
fn CountSearch.with_bound_moved(self, plan: Plan, at: Size, by: Int) -> Plan? {
  id = plan.chosen[at]
  next = try Size.of(id + by)
  if next >= @beside.size + @inside.size or @is_inside(next) != @is_inside(id) { return none }

  if not @sieve(next).is_bound_like(@sieve(id)) { return none }

  var moved = copy plan
  moved.chosen[at] = next
  moved
}

fn CountSearch.plan_fits(self, plan: Plan, edit budget: Budget) -> Bool {
  @fits(plan.test, plan.number, @left_by(plan.chosen, edit budget), edit budget)
}

// There's a filter for each that the plan has chosen, which goes where that one does.
fn CountSearch.query(self, plan: Plan, filters: [Filter]) -> Query {
  beside = plan.chosen.count(id => not @is_inside(id))
  count = Count { ..@count, filters: copy filters[beside..], test: plan.test, number: plan.number }
  Query { ..@shape, filters: copy filters[..beside], count }
}

fn CountSearch.is_inside(self, id: SieveId) -> Bool { id >= @beside.size }

fn CountSearch.sieve(self, id: SieveId) -> read Sieve {
  if @is_inside(id) { @inside[id - @beside.size] } else { @beside[id] }
}

fn CountSearch.stops_any(self, id: SieveId, some_of: Selection) -> Bool {
  not @sieve(id).passed.has_all(if @is_inside(id) { some_of.rows } else { some_of.witnesses })
}

fn CountSearch.left_by(self, chosen: [SieveId], edit budget: Budget) -> Selection {
  budget.spend(steps_per_try + @steps_per_set())
  var left = Selection {
    witnesses: BitSet().complement(@spans.size),
    rows: BitSet().complement(@row_count),
  }

  for id in chosen { left = @narrowed(left, id, edit budget) }
  left
}

fn CountSearch.narrowed(self, take left: Selection, id: SieveId, edit budget: Budget) -> Selection {
  budget.spend(steps_per_try + @steps_per_set())
  edit members = if @is_inside(id) { left.rows } else { left.witnesses }
  members.retain_all(@sieve(id).passed)
  left
}

fn CountSearch.steps_per_set(self) -> Int { (@spans.size + @row_count) / members_per_step }
