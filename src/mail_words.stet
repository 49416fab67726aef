// How an email writes an arrangement, whether it's on a list or in a reminder.
import tzdata
import unicode
import zone { Zone }
import ../share/years
import ./arrangements { Listed }
import ./state { Fair, Status }

pub fn zone_of(fair: Fair) -> Zone { tzdata.load(fair.zone) else Zone.new_utc() }

pub fn entry_for(fair: Fair, local_zone: Zone, row: Listed, goal: Status) -> Text {
  details = row.item.details
  var text = "- {one_line(details.title)}, {details.terms.cost} {fair.details.currency.code}\n"
  if not details.contact.is_blank() { text.add("  {one_line(details.contact)}\n") }
  if goal is :canceled {
    deadline_words = if row.is_free_to_cancel {
      "Free to cancel until"
    } else {
      "Free cancellation ended"
    }

    until = details.terms.free_until
    day = if years.needs_year(until, fair.details.opens) { "%a, %b %-d, %Y" } else { "%a, %b %-d" }
    text.add("  {deadline_words} {local_zone.format("{day}, %-I:%M %p %Z", until)}\n")
  }

  text
}

// What follows a line break in a title could pass for a heading of the list.
pub fn one_line(typed: Str) -> Text { unicode.words(typed).join(" ") }
