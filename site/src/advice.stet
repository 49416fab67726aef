// What the outlook comes to, in a sentence or two.
import locale
import ../../src/fairs { Details }
import ../../src/outlook { Outlook, Stair }
import ./stair_heights { cost_after }
import ./words

fn next_stair(outlook: Outlook) -> Stair? { outlook.stairs.first_where(stair => not stair.is_past) }

pub fn headline(fair: Details, outlook: Outlook) -> Text {
  if outlook.as_of >= fair.opens { return "The fair has opened, and there's been no call" }
  if outlook.stairs.is_empty() { return "Waiting costs nothing so far" }

  is_free = not outlook.stairs.any(stair => stair.is_past)
  if next_stair(outlook) is some(next) and next.step.after < fair.opens {
    when = words.last_free_time(next.step.after, fair)
    return if is_free {
      "Waiting is free until {when}"
    } else {
      "The cost next goes up after {when}"
    }
  }

  if is_free {
    "Waiting is free until the fair opens"
  } else {
    "The cost won't go up again before the fair opens"
  }
}

// What the next step does to each call, and how far off it is.
pub fn next_rise(fair: Details, outlook: Outlook) -> Text? {
  next = try next_stair(outlook)
  var rises = List<Text>()
  for choice in outlook.choices {
    cost = cost_after(next, choice.quote.weather)
    if cost > choice.quote.cost {
      rises.push("a {choice.quote.weather.name} call goes up to {words.money(cost, fair.currency)}")
    }
  }

  "In {words.span(next.step.after - outlook.as_of)}, {locale.list(rises)}."
}

pub fn about_limit(fair: Details, outlook: Outlook) -> Text? {
  most = words.money((try fair.loss_limit).units, fair.currency)
  match try outlook.limit {
    :never_reached => "Neither call ever costs more than the limit of {most}."
    :call_by(last) =>
      "To be sure of losing no more than {most}, call by {words.last_free_time(last, fair)}."
    :passed(last) =>
      "Since {words.last_free_time(last, fair)}, a call can cost more than the limit of {most}."
  }
}
