// Where things go in the staircase's drawing, and how much room it needs.
import ../../src/fairs { Details }
import ../../src/outlook { Outlook }
import ./axes { Column }
import ./stair_heights { worst }
import ./words

// These are in pixels. A drawing that has to scroll is as narrow as they allow.
const narrowest_column = 25
const room_before_now = 16
pub const right_margin = 12

// staircase.css sets the amounts in 12-pixel type, and ends them half a rem before the plot.
const room_for_character = 8
const gap_after_amounts = 8

pub data Measures {
  columns: List<Column>,

  // These are in cents. `limit` is the organizer's, unless that's above the top.
  levels: List<Int>,
  top: Int,
  limit: Int?,

  // These are percentages of the plot's width.
  now_x: F64,
  opening_x: F64,

  // These are in pixels. `narrowest` leaves out `label_room`, which is for the amounts.
  label_room: Int,
  narrowest: Int,
  scroll_to_now: Int,
}

pub fn Measures.new(fair: Details, ahead: Outlook) -> Measures {
  times = ahead.stairs.map(stair => stair.step.after) + [ahead.as_of, fair.opens]
  columns = axes.columns_for(times.map(at => axes.local_day(at)))
  levels = axes.levels(ahead.stairs.map(worst).max() else 0)
  top = levels.last() else panic("there are always levels")
  now_x = axes.x(columns, ahead.as_of)
  narrowest = columns.size * narrowest_column
  now_left = (now_x / 100.0 * F64(narrowest - right_margin)).to_int_clamped(0, narrowest)
  Measures {
    top,
    limit: if fair.loss_limit is some(most) and most.units <= top { most.units } else { none },
    now_x,
    opening_x: axes.x(columns, fair.opens),
    label_room: words.money(top, fair.currency).char_count() * room_for_character
      + gap_after_amounts,
    narrowest,
    scroll_to_now: now_left - room_before_now,
    columns,
    levels,
  }
}
