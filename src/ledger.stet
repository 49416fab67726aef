// The account of the losing plan: what canceling has saved, and what's really lost. Amounts are in
// cents.
import server/backend { Now, User }
import ./access
import ./account
import ./costs
import ./saved_rows
import ./state { Arrangement, State, WeatherCall }

// One arrangement's part in the explanation of what's lost.
pub data Entry { key id: Text, title: Text, owner: Text, is_canceled: Bool, amount: Int }

pub data Ledger {
  saved: Int,
  still_to_save: Int,
  lost: Int,
  is_above_limit: Bool,
  cost_of_call: Int,
  lost_since_call: List<Entry>,
  refunded: List<Entry>,
}

// It's none until the call.
export query of(user: User, db: State, now: Now, fair_id: Text) -> Ledger? {
  claim if succeeds { (result is none) == (db.fairs.row(fair_id)?.call is none) }
  claim if succeeds and result is some(found) { found.adds_up(db, fair_id) }
  claim if succeeds and result is some(found) { found.is_right(db, fair_id, now) }

  viewer = access.viewer(db, user, fair_id)
  call = try viewer.fair.call
  rows = access.arrangements(db, viewer)

  // If the clock were set back, what's on the call's bill would otherwise look free again.
  at = max(now, call.at)
  lost = rows.sum(((_, row)) => split(row, call, at).lost)
  Ledger {
    saved: rows.sum(((_, row)) => split(row, call, at).saved),
    still_to_save: rows.sum(((_, row)) => split(row, call, at).still_to_save),
    lost,
    is_above_limit: viewer.fair.details.loss_limit is some(most) and lost > most.units,
    cost_of_call: rows.sum(((_, row)) => billed(row, call)),
    lost_since_call: largest_first(rows.map(((id, row)) => {
      entry(db, id, row, if billed(row, call) > 0 { 0 } else { split(row, call, at).lost })
    })),
    refunded: largest_first(rows.map(((id, row)) => {
      entry(db, id, row, if billed(row, call) > 0 { split(row, call, at).saved } else { 0 })
    })),
  }
}

data Split { saved: Int = 0, still_to_save: Int = 0, lost: Int = 0 }

// Where one arrangement's cost stands.
fn split(row: Arrangement, call: WeatherCall, at: Moment) -> Split {
  terms = row.details.terms
  if terms.need.is_needed_in(call.weather) { return Split {} }
  if row.charge(call) is some(charge) {
    Split { saved: terms.cost.units - charge.units, lost: charge.units }
  } else if terms.is_free_at(at) {
    Split { still_to_save: terms.cost.units }
  } else {
    Split { lost: terms.cost.units }
  }
}

fn billed(row: Arrangement, call: WeatherCall) -> Int {
  row.details.terms.loss(call.weather, call.at)
}

fn entry(db: State, id: Str, row: Arrangement, amount: Int) -> Entry {
  Entry {
    id,
    title: row.details.title,
    owner: account.name_of(db, row.details.owner_id),
    is_canceled: row.status is :canceled,
    amount,
  }
}

fn largest_first(entries: [Entry]) -> List<Entry> {
  claim is_permutation(result, entries.filter(it => it.amount != 0))
  claim every i in 1..result.size { result[i - 1].amount >= result[i].amount }
  claim result.sum(it => it.amount) == entries.sum(it => it.amount)

  entries.filter(it => it.amount != 0).sorted_by(it => -it.amount)
}

// ## What the crew relies on

// No money is made up, dropped or left unexplained, however the totals are defined.
spec fn Ledger.adds_up(self, db: State, fair_id: Text) -> Bool {
  fair = db.fairs.row(fair_id) else return false
  call = fair.call else return false
  plan = saved_rows.plan(db, fair_id)
  @saved >= 0
    and @still_to_save >= 0
    and @lost >= 0
    and @saved + @still_to_save + @lost
      == plan.sum(it => if fair.has_lost(it.need) { it.cost.units } else { 0 })
    and @cost_of_call == costs.real_cost(plan, call.weather, call.at)
    and @lost
      == @cost_of_call + @lost_since_call.sum(it => it.amount) - @refunded.sum(it => it.amount)
}

// The totals as the ticket defines them, written without `split`. With `adds_up`, that fixes the
// rest.
spec fn Ledger.is_right(self, db: State, fair_id: Text, now: Moment) -> Bool {
  fair = db.fairs.row(fair_id) else return false
  call = fair.call else return false
  rows = saved_rows.arrangements(db, fair_id)
  saved = rows.sum(((_, row)) => {
    if fair.has_lost(row.details.terms.need) { saved_on(row, call) } else { 0 }
  })

  still_to_save = rows.sum(((_, row)) => {
    terms = row.details.terms
    is_free = now <= terms.free_until and call.at <= terms.free_until
    if fair.has_lost(terms.need) and row.status != :canceled and is_free {
      terms.cost.units
    } else {
      0
    }
  })

  refunded = rows.sum(((_, row)) => {
    if row.details.terms.is_wasted(call.weather, call.at) { saved_on(row, call) } else { 0 }
  })

  @saved == saved
    and @still_to_save == still_to_save
    and @refunded.sum(it => it.amount) == refunded
    and @is_above_limit == (fair.details.loss_limit is some(most) and most.units < @lost)
}

spec fn saved_on(row: Arrangement, call: WeatherCall) -> Int {
  charge = row.charge(call) else return 0
  row.details.terms.cost.units - charge.units
}
