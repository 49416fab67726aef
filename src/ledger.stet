// The losing plan's ledger: what canceling has saved, and what's really lost. Amounts are in cents.
// The page titles it "The losing plan's account", but in the code an account is for signing in.
part ledger_proofs

import server/backend { Now, User }
import ../share/values { Amount }
import ./access
import ./account
import ./costs
import ./saved_rows
import ./state { Arrangement, State, WeatherCall }

// One arrangement's part in the explanation of what's lost.
pub data Entry { key id: Text, title: Text, owner: Text, is_canceled: Bool, amount: Int }

// `free_again` has what's on the call's bill, but is still to save because its time has moved.
pub data Ledger {
  saved: Int,
  still_to_save: Int,
  lost: Int,
  is_above_limit: Bool,
  cost_of_call: Int,
  lost_since_call: List<Entry>,
  refunded: List<Entry>,
  free_again: List<Entry>,
}

// It's none until the call.
export query of(user: User, db: State, now: Now, fair_id: Text) -> Ledger? {
  claim if succeeds { (result is none) == (db.fairs.row(fair_id)?.call is none) }
  claim if succeeds
      and result is some(found)
      and db.fairs.row(fair_id) is some(fair)
      and fair.call is some(call) {
    rows = saved_rows.arrangements(db, fair_id)
    found.adds_up(rows, call) and found.is_right(rows, call, now, fair.details.loss_limit)
  }

  viewer = access.viewer(db, user, fair_id)
  call = try viewer.fair.call
  tally(db, access.arrangements(db, viewer), call, now, viewer.fair.details.loss_limit)
}

// An arrangement and its id.
type Row = (Text, Arrangement)

fn tally(db: State, rows: [Row], call: WeatherCall, now: Moment, limit: Amount?) -> Ledger {
  claim result.adds_up(rows, call)
  claim result.is_right(rows, call, now, limit)

  // If the clock were set back, what's on the call's bill would otherwise look free again.
  at = max(now, call.at)
  proof the_parts_add_up(rows, call, at)
  proof the_parts_are_right(rows, call, now, at)

  lost = rows.sum(((_, row)) => split(row, call, at).lost)
  Ledger {
    saved: rows.sum(((_, row)) => split(row, call, at).saved),
    still_to_save: rows.sum(((_, row)) => split(row, call, at).still_to_save),
    lost,
    is_above_limit: limit is some(most) and lost > most.units,
    cost_of_call: rows.sum(((_, row)) => billed(row, call)),
    lost_since_call: entries(db, rows, row => lost_off_bill(row, call, at)),
    refunded: entries(db, rows, row => saved_on_bill(row, call, at)),
    free_again: entries(db, rows, row => to_save_on_bill(row, call, at)),
  }
}

data Split { saved: Int = 0, still_to_save: Int = 0, lost: Int = 0 }

// Where one arrangement's cost stands.
fn split(row: Arrangement, call: WeatherCall, at: Moment) -> Split {
  terms = row.details.terms
  if terms.need.is_needed_in(call.weather) { return Split {} }
  if row.charge(call) is some(charge) {
    Split { saved: terms.cost.units - charge.units, lost: charge.units }
  } else if terms.is_free_at(at) {
    Split { still_to_save: terms.cost.units }
  } else {
    Split { lost: terms.cost.units }
  }
}

fn billed(row: Arrangement, call: WeatherCall) -> Int {
  row.billed_terms().loss(call.weather, call.at)
}

fn lost_off_bill(row: Arrangement, call: WeatherCall, at: Moment) -> Int {
  if billed(row, call) > 0 { 0 } else { split(row, call, at).lost }
}

fn saved_on_bill(row: Arrangement, call: WeatherCall, at: Moment) -> Int {
  if billed(row, call) > 0 { split(row, call, at).saved } else { 0 }
}

fn to_save_on_bill(row: Arrangement, call: WeatherCall, at: Moment) -> Int {
  if billed(row, call) > 0 { split(row, call, at).still_to_save } else { 0 }
}

// The largest comes first, and none is for zero.
fn entries(db: State, rows: [Row], amount_of: pure fn(Arrangement) -> Int) -> List<Entry> {
  claim result.sum(it => it.amount) == rows.sum(((_, row)) => amount_of(row))
  claim every it in result { it.amount != 0 }
  claim every i in 1..result.size { result[i - 1].amount >= result[i].amount }

  all = rows.map(((id, row)) => Entry {
    id,
    title: row.details.title,
    owner: account.name_of(db, row.details.owner_id),
    is_canceled: row.status is :canceled,
    amount: amount_of(row),
  })

  all.filter(it => it.amount != 0).sorted_by(it => -it.amount)
}

// ## What the crew relies on

// No money is made up, dropped or left unexplained, however the totals are defined.
spec fn Ledger.adds_up(self, rows: [Row], call: WeatherCall) -> Bool {
  @saved >= 0
    and @still_to_save >= 0
    and @lost >= 0
    and @saved + @still_to_save + @lost == rows.sum(((_, row)) => losing_cost(row, call))
    and @cost_of_call == real_cost_of_call(rows, call)
    and @lost
      == @cost_of_call
        + @lost_since_call.sum(it => it.amount)
        - @refunded.sum(it => it.amount)
        - @free_again.sum(it => it.amount)
}

// Saved is what's canceled, less its charges, and Still to save is what can still be canceled free.
// With `adds_up`, that fixes the rest.
spec fn Ledger.is_right(self, rows: [Row], call: WeatherCall, now: Moment, limit: Amount?) -> Bool {
  @saved == rows.sum(((_, row)) => real_saving(row, call))
    and @still_to_save == rows.sum(((_, row)) => real_chance_to_save(row, call, now))
    and @refunded.sum(it => it.amount) == rows.sum(((_, row)) => real_refund(row, call))
    and @free_again.sum(it => it.amount) == rows.sum(((_, row)) => real_reprieve(row, call, now))
    and @is_above_limit == (limit is some(most) and most.units < @lost)
}

// These are written without `split` or its helpers.
spec fn losing_cost(row: Arrangement, call: WeatherCall) -> Int {
  terms = row.details.terms
  if (terms.need, call.weather) is (:dry, :wet) | (:wet, :dry) { terms.cost.units } else { 0 }
}

spec fn real_saving(row: Arrangement, call: WeatherCall) -> Int {
  charge = row.charge(call) else return 0
  if losing_cost(row, call) == 0 { 0 } else { losing_cost(row, call) - charge.units }
}

spec fn real_chance_to_save(row: Arrangement, call: WeatherCall, now: Moment) -> Int {
  until = row.details.terms.free_until
  if row.status != :canceled and now <= until and call.at <= until {
    losing_cost(row, call)
  } else {
    0
  }
}

spec fn real_refund(row: Arrangement, call: WeatherCall) -> Int {
  if row.billed_terms().is_wasted(call.weather, call.at) { real_saving(row, call) } else { 0 }
}

spec fn real_reprieve(row: Arrangement, call: WeatherCall, now: Moment) -> Int {
  if row.billed_terms().is_wasted(call.weather, call.at) {
    real_chance_to_save(row, call, now)
  } else {
    0
  }
}

spec fn real_cost_of_call(rows: [Row], call: WeatherCall) -> Int {
  costs.real_cost(rows.map(((_, saved)) => saved.billed_terms()), call.weather, call.at)
}
