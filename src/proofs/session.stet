// What an answer or a skip does to the candidates, from one `advance` to the next. Nothing calls
// this.
part of session

pub fn answer_and_advance(
  edit session: Session,
  db: Database,
  tables: Fingerprint,
  is_wanted: Bool,
) -> (Standing, Standing)? {
  // No candidate that disagrees with the answer is left. Unless the search is run again, all those
  // that agree are, and there are no others.
  claim if succeeds and result is some((before, after)) {
    before.question is some(question)
      and (every candidate in before.pool.candidates {
        if yields(db, candidate.query, question.row) == is_wanted {
          after.has_searched or after.pool.offers(candidate.query)
        } else {
          not after.pool.offers(candidate.query)
        }
      })
      and (after.has_searched
        or every candidate in after.pool.candidates { before.pool.offers(candidate.query) })
  }

  before = session.advance(db, tables)
  question = try before.question
  spec offered = session.offered(tables)
  spec examples = session.examples
  prove every example in examples { example.row != question.row }
  session.answer(question.number, is_wanted)
  prove session.examples == examples + [Example { row: question.row, is_wanted }]
  prove session.offered(tables) == offered
  prove session.examples[examples.size] == Example { row: question.row, is_wanted }
  after = session.advance(db, tables)

  prove every query in offered { before.pool.offers(query) }
  prove every at, candidate in before.pool.candidates {
    offered[at] == candidate.query
      and fits(db, candidate.query, session.examples)
        == (yields(db, candidate.query, question.row) == is_wanted)
  }

  prove after.has_searched
    or every candidate in after.pool.candidates { before.pool.offers(candidate.query) }
  prove every a in before.pool.candidates {
    every b in before.pool.candidates {
      if are_alike(db, a.query, b.query) { a.query == b.query }
    }
  }

  prove every candidate in before.pool.candidates {
    if not after.has_searched and yields(db, candidate.query, question.row) == is_wanted {
      after.pool.covers(candidate.query) and after.pool.offers(candidate.query)
    }
  }

  (before, after)
}

// Returns where the session stands without the skip, and with it.
pub fn skip_and_advance(
  session: Session,
  db: Database,
  tables: Fingerprint,
  number: Int,
) -> (Standing, Standing) {
  // The examples and the candidates are just what they would have been.
  claim if succeeds { identical(result.0.pool, result.1.pool) }

  var unskipping = copy session, skipping = copy session
  skipping.skip(number)
  (unskipping.advance(db, tables), skipping.advance(db, tables))
}
