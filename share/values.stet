// The values that people type. A form shows the message that follows each `where`.

pub type Title = Text
  where not it.is_blank() and it.char_count() <= 80, "Fill this in, with up to 80 characters."

pub type Line = Text where it.char_count() <= 120, "Keep this to 120 characters."
pub type Message = Text where it.char_count() <= 500, "Keep this to 500 characters."

pub type Money = Decimal(2)

pub type Amount = Money
  where 0 <= it.units <= 1_000_000_000, "Enter an amount from 0 to 10,000,000."

const start_of_2000 = Moment.from_seconds(946_684_800)
const start_of_2100 = Moment.from_seconds(4_102_444_800)

// The limits catch a mistyped year, such as 0027.
pub type When = Moment where start_of_2000 <= it < start_of_2100, "Enter a year from 2000 to 2099."

// Each of these has two decimal places, as Money does.
pub table Currency | code: Str | label: Str {
  usd              | "USD"     | "US dollars"
  eur              | "EUR"     | "Euros"
  gbp              | "GBP"     | "Pounds sterling"
  cad              | "CAD"     | "Canadian dollars"
  aud              | "AUD"     | "Australian dollars"
  nzd              | "NZD"     | "New Zealand dollars"
  chf              | "CHF"     | "Swiss francs"
  inr              | "INR"     | "Indian rupees"
}
