// When the page and the emails give a last free time's year.

const near_enough = 24h * 180

// Without its year, a time in the wrong one would pass for a time near the fair.
pub fn needs_year(free_until: Moment, opens: Moment) -> Bool {
  free_until < opens - near_enough or opens + near_enough < free_until
}
