// The cost of a call isn't saved, but is worked out from the rows whenever it's shown. This is the
// proof that it comes out the same after every later change.
import server/private_rows { Private }
import ../share/weather { Weather }
import ./costs
import ./invariants
import ./saved_rows
import ./state { Arrangement, State, WeatherCall }

spec fn loss(row: Private<Arrangement>?, weather: Weather, at: Moment) -> Int {
  stored = row else return 0
  terms = saved_rows.opened(stored).billed_terms()
  if terms.is_wasted(weather, at) { terms.cost.units } else { 0 }
}

// `State.rules` proves this of every change. It leaves out a fair that the change deletes.
pub spec fn calls_and_losses_are_kept(before: State, after: State) -> Bool {
  calls_are_kept = every id: Text {
    if before.fairs.row(id)?.call is some(made) and after.fairs.row(id) is some(fair) {
      fair.call == made and before.fairs.row(id)?.details.currency == fair.details.currency
    }
  }

  calls_are_kept and every key: (Text, Text) {
    if before.fairs.row(key.0)?.call is some(made) and after.fairs.row(key.0) is not none {
      loss(after.arrangements.row(key), made.weather, made.at)
        == loss(before.arrangements.row(key), made.weather, made.at)
    }
  }
}

pub proof fn a_made_call_keeps_its_cost(
  before: State,
  after: State,
  fair_id: Str,
  made: WeatherCall,
) {
  require calls_and_losses_are_kept(before, after)
  require before.fairs.row(fair_id)?.call == made and after.fairs.row(fair_id) is not none
  claim after.fairs.row(fair_id)?.call == made
  claim after.fairs.row(fair_id)?.details.currency == before.fairs.row(fair_id)?.details.currency
  claim costs.real_cost(saved_rows.billed_plan(after, fair_id), made.weather, made.at)
    == costs.real_cost(saved_rows.billed_plan(before, fair_id), made.weather, made.at)

  equal_losses_have_equal_sums(before, after, fair_id, made.weather, made.at)
}

// Until the call, no time has moved, so the bill starts out as the quote.
pub proof fn the_bill_starts_as_the_plan(db: State, fair_id: Str) {
  require invariants.is_valid(db) and db.fairs.row(fair_id) is some(fair) and fair.call is none
  claim saved_rows.billed_plan(db, fair_id) == saved_rows.plan(db, fair_id)

  prove every (_, stored) in saved_rows.under(db, fair_id) {
    saved_rows.opened(stored).moves is none
  }
}

// ## From single rows to their sum

spec fn wasted_keys(db: State, fair_id: Str, weather: Weather, at: Moment) -> [(Text, Text)] {
  saved_rows.under(db, fair_id).filter(row => loss(row.1, weather, at) != 0).map(row => row.0)
}

proof fn equal_losses_have_equal_sums(
  before: State,
  after: State,
  fair_id: Str,
  weather: Weather,
  at: Moment,
) {
  require every key: (Text, Text) {
    key.0 != fair_id
      or loss(after.arrangements.row(key), weather, at)
        == loss(before.arrangements.row(key), weather, at)
  }

  claim costs.real_cost(saved_rows.billed_plan(after, fair_id), weather, at)
    == costs.real_cost(saved_rows.billed_plan(before, fair_id), weather, at)

  about_wasted_keys(before, fair_id, weather, at)
  about_wasted_keys(after, fair_id, weather, at)
  keys = wasted_keys(before, fair_id, weather, at)
  same_members_sorted(keys, wasted_keys(after, fair_id, weather, at), (a, b) => a < b)
  sum_same(
    keys,
    key => loss(before.arrangements.row(key), weather, at),
    key => loss(after.arrangements.row(key), weather, at),
  )
}

proof fn about_wasted_keys(db: State, fair_id: Str, weather: Weather, at: Moment) {
  spec keys = wasted_keys(db, fair_id, weather, at)
  claim keys.strictly_sorted((a, b) => a < b)
  claim every key in keys {
    key.0 == fair_id and loss(db.arrangements.row(key), weather, at) != 0
  }

  claim every key: (Text, Text) {
    if key.0 == fair_id and loss(db.arrangements.row(key), weather, at) != 0 { keys.has(key) }
  }

  claim keys.sum(key => loss(db.arrangements.row(key), weather, at))
    == costs.real_cost(saved_rows.billed_plan(db, fair_id), weather, at)

  rows = saved_rows.under(db, fair_id)
  wasted = rows.filter(row => loss(row.1, weather, at) != 0)
  prove db.arrangements.entries().strictly_sorted((a, b) => a.0 < b.0)
  prove rows.strictly_sorted((a, b) => a.0 < b.0)
  prove wasted.strictly_sorted((a, b) => a.0 < b.0)
  prove every row in wasted { identical(db.arrangements.row(row.0), some(row.1)) }
  prove keys.sum(key => loss(db.arrangements.row(key), weather, at))
    == wasted.sum(row => loss(row.1, weather, at))
  prove wasted.sum(row => loss(row.1, weather, at)) == rows.sum(row => loss(row.1, weather, at))
}
