// How the page and the server's refusals write an amount of money.
import locale
import messages { Intl }
import ./values { Currency, Money }

// As in "$1,200" or "$40.50", in the reader's language. Cents are shown only if there are any.
pub fn written(cents: Int, currency: Currency) -> Text {
  locale.money(Money.units(cents), currency.code, decimals: if cents % 100 == 0 { 0 } else { 2 })
}

// For the server, since only the page knows its reader's language.
pub fn in_english(cents: Int, currency: Currency) -> Text {
  with Intl = messages.English {} { return written(cents, currency) }
}
