// The organizer's call, which chooses one plan for good.
import calls { Seen }
import server/backend { Tx, User }
import ../share/values { Currency, Message }
import ../share/weather { Weather }
import ./access
import ./costs
import ./fixed_cost
import ./invariants
import ./list_mail
import ./saved_rows
import ./state { Alarm, State, WeatherCall }

// What a call would cost at this moment, in cents.
pub data Quote { weather: Weather, cost: Int, currency: Currency }

// `seen` is the quote that the organizer was shown. A free cancellation may have ended since, or
// someone may have changed an arrangement.
export mutation make(
  user: User,
  edit db: State,
  edit tx: Tx,
  fair_id: Text,
  seen: Seen<Quote>,
  message: Message,
) {
  spec quote = seen.value
  spec may_call = (old db).fairs.row(fair_id) is some(fair)
    and fair.call is none
    and fair.organizer_id == user.id
    and (old db).crew.has((fair_id, user.id))
  spec real_cost = costs.real_cost(saved_rows.plan(old db, fair_id), quote.weather, old tx.now)
  spec real_currency = (old db).fairs.row(fair_id)?.details.currency

  // The organizer's first call is accepted at just the cost that the outlook would quote now.
  claim succeeds == (may_call and quote.cost == real_cost and real_currency == quote.currency)

  // The organizer is held to the weather and the cost that they saw.
  claim if succeeds {
    db.fairs.row(fair_id)?.call is some(made)
      and made.weather == quote.weather
      and costs.real_cost(saved_rows.plan(db, fair_id), made.weather, made.at) == quote.cost
      and db.fairs.row(fair_id)?.details.currency == quote.currency
  }

  // That's what the bill comes to as well. Saved rows are always valid (state.stet).
  claim if succeeds and invariants.is_valid(old db) {
    costs.real_cost(saved_rows.billed_plan(db, fair_id), quote.weather, old tx.now) == quote.cost
  }

  viewer = access.organizer(db, user, fair_id, "call the weather")
  if viewer.fair.call is some(made) {
    fail calls.invalid(
      "The weather has already been called {made.weather.name}, and a call is final."
    )
  }

  weather = seen.value.weather
  cost = costs.cost_of_call(access.plan(db, viewer), weather, tx.now)
  seen.check_unchanged(
    Quote { weather, cost, currency: viewer.fair.details.currency },
    message: "The cost has changed since you saw it, so no call was made. Check it, and call again.",
  )

  prove if invariants.is_valid(db) {
    saved_rows.billed_plan(db, fair_id) == saved_rows.plan(db, fair_id)
  } by {
    if invariants.is_valid(db) { fixed_cost.the_bill_starts_as_the_plan(db, fair_id) }
  }

  call = WeatherCall { weather, at: tx.now, message }
  db.fairs.put(fair_id, state.Fair { ..viewer.fair, call })
  db.alarms.put(fair_id, Alarm.at_once(tx.now))
  list_mail.queue_for_crew(db, edit tx, viewer)
}
