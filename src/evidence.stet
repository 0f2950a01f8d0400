// The witnesses that a shape has for the examples. A query on that shape fits if its conditions
// pass some witness of each wanted row, and no witness of any rejected row.
import ./budget { Budget }
import ./database { Database }
import ./query { Query }
import ./values { Row }
import ./witnesses { Witness, witnesses }

// A position in `Evidence.all`.
pub type WitnessId = Size

pub data Evidence {
  all: List<Witness>,
  wanted: List<List<WitnessId>>,  // By wanted row.
  rejected: List<WitnessId>,
}

// `size` is what the conditions have to add up to. Returns none if the shape needs conditions and
// there's no size for them, or fits by itself and so would have needless ones.
pub fn gather_evidence(
  db: Database,
  shape: Query,
  wanted: [Row],
  rejected: [Row],
  size: Int,
  edit budget: Budget,
) -> Evidence? {
  var evidence = Evidence { all: [], wanted: [], rejected: [] }
  for row in rejected {
    evidence.rejected.append(
      add_witnesses(edit evidence.all, witnesses(db, shape, row, edit budget))
    )
  }

  if evidence.rejected.is_empty() != (size == 0) { return none }
  for row in wanted {
    evidence.wanted.push(add_witnesses(edit evidence.all, witnesses(db, shape, row, edit budget)))
  }

  evidence
}

fn add_witnesses(edit all: List<Witness>, take more: List<Witness>) -> List<WitnessId> {
  ids = List.filled_by(more.size, at => Size(all.size + at))
  all.append(more)
  ids
}
