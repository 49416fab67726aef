// What a call costs, and how that climbs while the organizer waits. Amounts are in cents.
import ../share/values { Amount, When }
import ../share/weather { Need, Weather }

// All that a cost depends on.
pub data Terms { need: Need, cost: Amount, free_until: When }

pub fn Terms.is_free_at(self, at: Moment) -> Bool { at <= @free_until }

// What a call would waste on this arrangement.
pub fn Terms.loss(self, weather: Weather, at: Moment) -> Int {
  if @need.is_needed_in(weather) or @is_free_at(at) { 0 } else { @cost.units }
}

// These two are SPEC.md's rule for the cost of a call, written without the helpers that the code
// uses.
pub spec fn Terms.is_wasted(self, weather: Weather, at: Moment) -> Bool {
  is_unneeded = (@need == :dry and weather == :wet) or (@need == :wet and weather == :dry)
  is_unneeded and @free_until < at
}

pub spec fn real_cost(plan: [Terms], weather: Weather, at: Moment) -> Int {
  plan.sum(it => if it.is_wasted(weather, at) { it.cost.units } else { 0 })
}

pub fn cost_of_call(plan: [Terms], weather: Weather, at: Moment) -> Int {
  claim result == real_cost(plan, weather, at)

  plan.sum(it => it.loss(weather, at))
}

// The most that it can cost to keep both plans alive until `at`.
pub fn worst_cost(plan: [Terms], at: Moment) -> Int {
  max(cost_of_call(plan, :dry, at), cost_of_call(plan, :wet, at))
}

// ## The staircase

// What each call costs from just after `after`, until the next step.
pub data Step { after: When, if_dry: Int, if_wet: Int }

fn just_after(at: When) -> Moment { at + 1us }

// Whether some call gets dearer when its free cancellation ends.
pub fn Terms.is_at_stake(self) -> Bool { @need != :both and @cost.units > 0 }

// There's one step at each time that a call gets dearer, and none at any other, earliest first.
pub fn staircase(plan: [Terms]) -> List<Step> {
  claim every step in result {
    step.if_dry == real_cost(plan, :dry, step.after + 1us)
      and step.if_wet == real_cost(plan, :wet, step.after + 1us)
  }

  claim every it in plan {
    if it.is_at_stake() {
      any step in result { step.after == it.free_until }
    }
  }

  claim every i in 1..result.size { result[i - 1].after < result[i].after }

  claim every step in result {
    step.if_dry > real_cost(plan, :dry, step.after)
      or step.if_wet > real_cost(plan, :wet, step.after)
  }

  step_times(plan).map(after => Step {
    after,
    if_dry: cost_of_call(plan, :dry, just_after(after)),
    if_wet: cost_of_call(plan, :wet, just_after(after)),
  })
}

fn step_times(plan: [Terms]) -> List<When> {
  claim every it in plan {
    if it.is_at_stake() { result.has(it.free_until) }
  }

  claim every time in result {
    any it in plan { it.is_at_stake() and it.free_until == time }
  }

  claim every i in 1..result.size { result[i - 1] < result[i] }

  var times = List<When>()
  for done, it in plan {
    invariant every seen in plan[..done] {
      if seen.is_at_stake() { times.has(seen.free_until) }
    }

    invariant every time in times {
      any seen in plan { seen.is_at_stake() and seen.free_until == time }
    }

    invariant times.all_distinct(time => time)

    if it.is_at_stake() and not times.has(it.free_until) { times.push(it.free_until) }
  }

  times.sorted()
}

// The last time at which neither call costs more than `limit`, or none if neither ever does.
pub fn last_time_within(plan: [Terms], limit: Int) -> Moment? {
  times = plan.map(it => it.free_until)
  times.filter(time => worst_cost(plan, just_after(time)) > limit).min()
}

// ## What the organizer relies on

pub proof fn waiting_never_saves_money(
  plan: [Terms],
  weather: Weather,
  sooner: Moment,
  later: Moment,
) {
  require sooner <= later
  claim 0 <= real_cost(plan, weather, sooner) <= real_cost(plan, weather, later)
}

pub proof fn nothing_changes_between_steps(
  plan: [Terms],
  weather: Weather,
  sooner: Moment,
  later: Moment,
) {
  require sooner <= later
  require every step in staircase(plan) { not (sooner <= step.after < later) }
  claim real_cost(plan, weather, sooner) == real_cost(plan, weather, later)
}

// An organizer who calls by the time that they're given stays within their limit, and they aren't
// hurried, since at any later time they might not.
pub proof fn the_time_to_call_by_is_exact(plan: [Terms], limit: Int, at: Moment) {
  require limit >= 0
  claim (real_cost(plan, :dry, at) <= limit and real_cost(plan, :wet, at) <= limit)
    == (at <= (last_time_within(plan, limit) else at))

  if last_time_within(plan, limit) is some(last) and last < at {
    waiting_never_saves_money(plan, :dry, last + 1us, at)
    waiting_never_saves_money(plan, :wet, last + 1us, at)
  }

  // A call costs what it did just after the latest free cancellation to have ended.
  if plan.map(it => it.free_until).filter(time => time < at).max() is some(latest) {
    prove every it in plan { (it.free_until < at) == (it.free_until < just_after(latest)) }
    prove real_cost(plan, :dry, at) == real_cost(plan, :dry, just_after(latest))
    prove real_cost(plan, :wet, at) == real_cost(plan, :wet, just_after(latest))
  }
}
