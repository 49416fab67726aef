// The lemmas behind the claims in ledger.stet. Each is true of one row, and so by induction of a
// sum.
part of ledger

proof fn the_parts_add_up(rows: [Row], call: WeatherCall, at: Moment) {
  require call.at <= at

  spec saved = rows.sum(((_, row)) => split(row, call, at).saved)
  spec still_to_save = rows.sum(((_, row)) => split(row, call, at).still_to_save)
  spec lost = rows.sum(((_, row)) => split(row, call, at).lost)
  claim saved + still_to_save + lost == rows.sum(((_, row)) => losing_cost(row, call))
  claim lost
    == rows.sum(((_, row)) => billed(row, call))
      + rows.sum(((_, row)) => lost_off_bill(row, call, at))
      - rows.sum(((_, row)) => saved_on_bill(row, call, at))
      - rows.sum(((_, row)) => to_save_on_bill(row, call, at))

  if rows.size > 0 { the_parts_add_up(rows[..rows.size - 1], call, at) }
}

proof fn the_parts_are_right(rows: [Row], call: WeatherCall, now: Moment, at: Moment) {
  require at == max(now, call.at)
  claim rows.sum(((_, row)) => billed(row, call)) == real_cost_of_call(rows, call)
  claim rows.sum(((_, row)) => split(row, call, at).saved)
    == rows.sum(((_, row)) => real_saving(row, call))
  claim rows.sum(((_, row)) => split(row, call, at).still_to_save)
    == rows.sum(((_, row)) => real_chance_to_save(row, call, now))
  claim rows.sum(((_, row)) => saved_on_bill(row, call, at))
    == rows.sum(((_, row)) => real_refund(row, call))
  claim rows.sum(((_, row)) => to_save_on_bill(row, call, at))
    == rows.sum(((_, row)) => real_reprieve(row, call, now))

  if rows.size > 0 { the_parts_are_right(rows[..rows.size - 1], call, now, at) }
}
