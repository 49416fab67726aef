// How long the organizer can wait, and what waiting costs. Amounts are in cents.
import server/backend { Now, User }
import ../share/values { Currency }
import ../share/weather { Weather }
import ./access
import ./call { Quote }
import ./costs { Terms }
import ./saved_rows
import ./state { State }

// An arrangement that a call could waste.
pub data Stake { key id: Text, title: Text, terms: Terms }

// A step of the staircase, with the arrangements whose free cancellation ends there.
pub data Stair { step: costs.Step, is_past: Bool, ending: List<Stake> }

// What one of the two calls comes to. `wasted` has the arrangements that make up its cost.
pub data Choice { quote: Quote, wasted: List<Stake>, needed: Int, unneeded: Int }

// How waiting stands against the most that the organizer is willing to lose.
pub type Limit = never_reached | call_by(Moment) | passed(Moment)

// Once the call is made, time stops at that moment. Edits to the winning plan still show, and new
// times in the losing plan move its steps, but not its bill.
pub data Outlook { as_of: Moment, choices: List<Choice>, stairs: List<Stair>, limit: Limit? }

export query of(user: User, db: State, now: Now, fair_id: Text) -> Outlook {
  spec plan = saved_rows.plan(db, fair_id)
  spec is_called = db.fairs.row(fair_id)?.call is not none
  spec quoted_plan = if is_called { saved_rows.billed_plan(db, fair_id) } else { plan }
  spec moment = db.fairs.row(fair_id)?.call?.at else now
  claim succeeds == (db.fairs.has(fair_id) and db.crew.has((fair_id, user.id)))
  claim if succeeds { result.as_of == moment.round_down(1m) }

  claim if succeeds {
    result.choices.map(it => it.quote.weather) == [Weather.dry, Weather.wet]
  }

  // A quote covers all of this fair's arrangements, and no others.
  claim if succeeds {
    every it in result.choices {
      it.quote.cost == costs.real_cost(quoted_plan, it.quote.weather, moment)
        and db.fairs.row(fair_id)?.details.currency == it.quote.currency
    }
  }

  // The bill names just what's wasted, and its lines add up to the quote.
  claim if succeeds {
    every it in result.choices {
      it.wasted == bill(
        if is_called { billed_stakes(db, fair_id) } else { saved_stakes(db, fair_id) },
        it.quote.weather,
        moment,
      ) and it.wasted.sum(line => line.terms.cost.units) == it.quote.cost
    }
  }

  // The staircase and the limit are given the same rows and time. Each has claims of its own.
  claim if succeeds { result.stairs == stairs(saved_stakes(db, fair_id), moment) }
  claim if succeeds {
    if db.fairs.row(fair_id)?.details.loss_limit is some(most) {
      result.limit == limit(plan, most.units, moment)
    } else {
      result.limit is none
    }
  }

  viewer = access.viewer(db, user, fair_id)
  at = viewer.fair.call?.at else now
  rows = access.arrangements(db, viewer)
  stakes =
    rows.map(((id, saved)) => Stake { id, title: saved.details.title, terms: saved.details.terms })
  prove stakes == saved_stakes(db, fair_id)
  quoted = if viewer.fair.call is none {
    copy stakes
  } else {
    rows.map(((id, saved)) => Stake { id, title: saved.details.title, terms: saved.billed_terms() })
  }

  Outlook {
    as_of: at.round_down(1m),  // An exact time would have every open page drawn again and again.
    choices: Weather.all.map(weather => choice(quoted, viewer.fair.details.currency, weather, at)),
    stairs: stairs(stakes, at),
    limit: viewer.fair.details.loss_limit.map(most => limit(plan_of(stakes), most.units, at)),
  }
}

spec fn saved_stakes(db: State, fair_id: Str) -> [Stake] {
  saved_rows.arrangements(db, fair_id)
    .map(((id, saved)) => Stake { id, title: saved.details.title, terms: saved.details.terms })
}

spec fn billed_stakes(db: State, fair_id: Str) -> [Stake] {
  saved_rows.arrangements(db, fair_id)
    .map(((id, saved)) => Stake { id, title: saved.details.title, terms: saved.billed_terms() })
}

spec fn bill(stakes: [Stake], weather: Weather, at: Moment) -> [Stake] {
  stakes.filter(line => line.terms.is_wasted(weather, at) and line.terms.cost.units > 0)
}

fn plan_of(stakes: [Stake]) -> List<Terms> { stakes.map(stake => stake.terms) }

fn choice(stakes: [Stake], currency: Currency, weather: Weather, at: Moment) -> Choice {
  claim result.quote.weather == weather and result.quote.currency == currency
  claim result.quote.cost == costs.real_cost(stakes.map(stake => stake.terms), weather, at)
  claim result.quote.cost == result.wasted.sum(line => line.terms.cost.units)
  claim result.wasted == bill(stakes, weather, at)

  needed = stakes.count(stake => stake.terms.need.is_needed_in(weather))
  Choice {
    quote: Quote { weather, cost: costs.cost_of_call(plan_of(stakes), weather, at), currency },
    wasted: stakes.filter(stake => stake.terms.loss(weather, at) > 0),
    needed,
    unneeded: stakes.size - needed,
  }
}

fn stairs(stakes: [Stake], at: Moment) -> List<Stair> {
  claim result.map(stair => stair.step) == costs.staircase(stakes.map(stake => stake.terms))

  // At the very moment of a last free time, its step is still to come.
  claim every stair in result { stair.is_past == (stair.step.after < at) }

  claim every stair in result {
    stair.ending == stakes.filter(
      it => it.terms.free_until == stair.step.after
        and it.terms.need != :both
        and it.terms.cost.units > 0
    )
  }

  // A step is shown as passed just when what ends there can no longer be canceled free.
  claim every stair in result {
    every stake in stair.ending { stair.is_past != stake.terms.is_free_at(at) }
  }

  costs.staircase(plan_of(stakes)).map(step => Stair {
    step,
    is_past: step.after < at,
    ending: stakes.filter(
      stake => stake.terms.is_at_stake() and stake.terms.free_until == step.after
    ),
  })
}

fn limit(plan: [Terms], most: Int, at: Moment) -> Limit {
  require most >= 0

  // The organizer is told that it's too late just when some call would cost more than their limit.
  claim (result is :passed(_))
    == (costs.real_cost(plan, :dry, at) > most or costs.real_cost(plan, :wet, at) > most)

  claim match result {
    :never_reached => costs.last_time_within(plan, most) is none
    :call_by(time) | :passed(time) => costs.last_time_within(plan, most) == time
  }

  proof costs.the_time_to_call_by_is_exact(plan, most, at)
  last = costs.last_time_within(plan, most) else return :never_reached
  if at <= last { :call_by(last) } else { :passed(last) }
}
