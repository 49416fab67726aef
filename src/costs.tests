import ./scene { march }

fn terms(need: Need, cost: Amount, free_until: When) -> Terms { Terms { need, cost, free_until } }

test "an arrangement is free to cancel right up to its last free time" {
  plan = [terms(:wet, 600, march(2, 17))]
  expect cost_of_call(plan, :dry, march(2, 17)) == 0
  expect cost_of_call(plan, :dry, march(2, 17) + 1ms) == 60_000
  expect cost_of_call(plan, :wet, march(9, 0)) == 0
}

test "steps are in order, a tie is one step, and what's shared or costs nothing makes none" {
  plan = [
    terms(:wet, 2.50, march(4, 12)),
    terms(:both, 99, march(2, 9)),
    terms(:dry, 9, march(4, 12)),
    terms(:dry, 0, march(3, 9)),
    terms(:wet, 6, march(2, 17)),
  ]
  expect staircase(plan) == [
    Step { after: march(2, 17), if_dry: 600, if_wet: 0 },
    Step { after: march(4, 12), if_dry: 850, if_wet: 900 },
  ]
  expect last_time_within(plan, each(0, 599)) == march(2, 17)
  expect last_time_within(plan, each(600, 899)) == march(4, 12)
  expect last_time_within(plan, 900) is none
}

expect staircase([]).is_empty() and last_time_within([], 0) is none

type Hour = Int where 0 <= it <= 5

test "the staircase agrees with two running totals, hour by hour" (rows: List<(Need, u8, Hour)>) {
  plan =
    rows.map(((need, cents, hour)) => terms(need, values.Money.units(Int(cents)), march(2, hour)))
  var expected = List<Step>(), if_dry = 0, if_wet = 0
  for hour in 0..=5 {
    so_far = if_dry + if_wet
    for (need, cents, due) in rows {
      if due == hour and need is :wet { if_dry += Int(cents) }
      if due == hour and need is :dry { if_wet += Int(cents) }
    }

    if if_dry + if_wet > so_far {
      expected.push(Step { after: march(2, hour), if_dry, if_wet })
    }
  }

  expect staircase(plan) == expected
}
