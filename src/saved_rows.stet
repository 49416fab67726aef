// A fair's saved arrangements, as claims name them. This reads the whole table and shares no code
// with the queries, so that a claim can say that they've missed nothing. Only proofs use it.
import server/private_rows { Private }
import ./costs { Terms }
import ./state { Arrangement, State }

pub type Row = ((Text, Text), Private<Arrangement>)

pub spec fn under(db: State, fair_id: Str) -> [Row] {
  db.arrangements.entries().filter(((key, _)) => key.0 == fair_id)
}

pub spec fn opened(stored: Private<Arrangement>) -> Arrangement {
  stored.read(private_rows.read_as(stored.owner)) else never
}

// Each comes with its id.
pub spec fn arrangements(db: State, fair_id: Str) -> [(Text, Arrangement)] {
  under(db, fair_id).map(((key, stored)) => (key.1, opened(stored)))
}

pub spec fn plan(db: State, fair_id: Str) -> [Terms] {
  arrangements(db, fair_id).map(((_, saved)) => saved.details.terms)
}

pub spec fn billed_plan(db: State, fair_id: Str) -> [Terms] {
  arrangements(db, fair_id).map(((_, saved)) => saved.billed_terms())
}

// Whether canceling can no longer save money on any of them.
pub spec fn none_can_be_saved(db: State, fair_id: Str, now: Moment) -> Bool {
  every key: (Text, Text) {
    if key.0 == fair_id
        and db.arrangements.row(key) is some(stored)
        and db.fairs.row(fair_id) is some(fair) {
      terms = opened(stored).details.terms
      not fair.has_lost(terms.need)
        or terms.cost == 0
        or terms.free_until < now
        or opened(stored).status == :canceled
    }
  }
}

pub proof fn are_all_found(found: [Row], db: State, fair_id: Str) {
  require found.strictly_sorted((a, b) => a.0 < b.0)
  require every (key, stored) in found {
    key.0 == fair_id and identical(db.arrangements.row(key), some(stored))
  }

  require every key: (Text, Text) {
    if key.0 == fair_id and db.arrangements.row(key) is not none {
      any row in found { row.0 == key }
    }
  }

  claim identical(found, under(db, fair_id))

  rows = under(db, fair_id)
  prove db.arrangements.entries().strictly_sorted((a, b) => a.0 < b.0)
  prove rows.strictly_sorted((a, b) => a.0 < b.0)
  prove every row in found {
    any other in db.arrangements.entries() { identical(row, other) }
  }

  prove every row in found {
    any other in rows { identical(row, other) }
  }

  prove every row in rows {
    row.0.0 == fair_id and identical(db.arrangements.row(row.0), some(row.1))
  }

  prove every row in rows {
    any other in found { identical(row, other) }
  }

  same_members_sorted(found, rows, (a, b) => a.0 < b.0)
}

pub proof fn none_is_missed(db: State, fair_id: Str) {
  claim every key: (Text, Text) {
    if key.0 == fair_id and db.arrangements.row(key) is some(stored) {
      any (_, saved) in arrangements(db, fair_id) { saved == opened(stored) }
    }
  }
}
