// The two plans, and which of them an arrangement belongs to.

pub type Weather = dry | wet

pub table Need | label: Str {
  dry          | "Dry only"
  wet          | "Wet only"
  both         | "Both plans"
}

pub table Need.is_needed_in(self, weather: Weather) -> Bool {
  :dry | :wet => false
  :wet | :dry => false
  _    | _    => true
}
