// The drawing of what each call costs as the day approaches. Its lines stretch to fill the space,
// so the words and dots are laid over them as ordinary elements, which keep their size.
import locale
import ../../share/weather { Weather }
import ../../src/fairs { Fair }
import ../../src/outlook { Outlook, Stair }
import ./advice { cost_after }
import ./axes { Column }
import ./words

// In pixels. A drawing that has to scroll is as narrow as these allow.
const narrowest_column = 25
const right_margin = 12
const room_before_now = 16

pub view Staircase(fair: Fair, ahead: Outlook) {
  live times = ahead.stairs.map(stair => stair.step.after) + [ahead.as_of, fair.details.opens]
  live columns = axes.columns_for(@times.map(at => axes.local_day(at)))
  live levels = levels_for(ahead)
  live top = @levels.last() else panic("there are always levels")
  live label_room = words.money(@top, fair.details.currency).char_count() * 8 + 8  // in pixels
  live now_x = axes.x(@columns, ahead.as_of)
  live narrowest = @columns.size * narrowest_column
  live now_left = (@now_x / 100.0 * F64(@narrowest - right_margin)).to_int_clamped(0, @narrowest)

  // Once the reader has touched it, it stays where they put it. A scroll event wouldn't say who
  // scrolled.
  var is_touched = false

  task keep_now_in_view {
    run while not @is_touched
    restart on @now_left, @narrowest

    loop {
      Window.scroll("staircase", @now_left - room_before_now, 0)
      await Window.wait_for(["resize"])
    }
  }

  <div
    id="staircase"
    class="scroller"
    tabindex="0"
    role="img"
    aria-label="The staircase of costs, which the table below lists"
    on.pointerdown={@is_touched = true}
    on.wheel={@is_touched = true}
    on.keydown={@is_touched = true}
  >
    <div
      class="drawing"
      style.min-width="{@narrowest + @label_room}px"
      style.padding-left="{@label_room}px"
      style.padding-right="{right_margin}px"
    >
      <div class="plot">
        <div class="gone" style.width="{@now_x}%"></div>
        <div class="scale" style.width="{@label_room}px" style.margin-left="{-@label_room}px">
          for level in @levels {
            <div class="level" style.top="{axes.y(@top, level)}%">
              <span>{words.money(level, fair.details.currency)}</span>
            </div>
          }
        </div>
        for level in @levels {
          <div class="grid-line" style.top="{axes.y(@top, level)}%"></div>
        }
        <Lines stairs={ahead.stairs} columns={@columns} top={@top}/>
        if drawn_limit(fair, ahead) is some(limit) {
          <div class="limit" style.top="{axes.y(@top, limit)}%"></div>
        }
        <div class="marker opening" style.left="{axes.x(@columns, fair.details.opens)}%">
          <span>"Fair opens"</span>
        </div>
        <div class="marker now" style.left="{@now_x}%">
          <span>
            if fair.call is none { "Now" } else { "Called" }
          </span>
        </div>
        <Dots fair={fair} stairs={ahead.stairs} columns={@columns} top={@top}/>
      </div>
      <div class="days">
        for i, column in @columns {
          <DayLabel column={column} has_month={i == 0 or @columns[i - 1].days > 1}/>
        }
      </div>
    </div>
  </div>
}

fn worst(stair: Stair) -> Int { max(stair.step.if_dry, stair.step.if_wet) }

fn levels_for(ahead: Outlook) -> List<Int> { axes.levels(ahead.stairs.map(worst).max() else 0) }

// The organizer's limit in cents, unless it's above the top of the drawing.
fn drawn_limit(fair: Fair, ahead: Outlook) -> Int? {
  limit = (try fair.details.loss_limit).units
  if levels_for(ahead).any(level => limit <= level) { limit } else { none }
}

// A path that runs level to each step, and then straight up.
fn path(stairs: [Stair], columns: [Column], top: Int, height: fn(Stair) -> Int) -> Text {
  risers = stairs.map(stair => {
    Text(
      "H{axes.x(columns, stair.step.after).to_fixed(2)} V{axes.y(top, height(stair)).to_fixed(2)}"
    )
  })

  "M0 100 {risers.join(" ")} H100"
}

view Lines(stairs: List<Stair>, columns: List<Column>, top: Int) {
  <svg viewBox="0 0 100 100" preserveAspectRatio="none">
    <path class="at-stake" d="{path(stairs, columns, top, worst)} V100 Z"/>
    for weather in Weather.all {
      <path
        class="line {weather.name}"
        d={path(stairs, columns, top, stair => cost_after(stair, weather))}
      />
    }
  </svg>
}

// Each step has its number on whichever lines rise there.
view Dots(fair: Fair, stairs: List<Stair>, columns: List<Column>, top: Int) {
  for i, stair in stairs key i {
    for weather in Weather.all {
      lost = stair.ending.filter(stake => not stake.terms.need.is_needed_in(weather))
      if lost.is_empty() { continue }
      cost = cost_after(stair, weather)
      <span
        class="dot {weather.name}"
        style.left="{axes.x(columns, stair.step.after)}%"
        style.top="{axes.y(top, cost)}%"
        data-tip="{locale.list(lost.map(stake => stake.title))}: after {words.last_free_time(stair.step.after, fair.details)}, a {weather.name} call costs {words.money(cost, fair.details.currency)}"
      >
        "{i + 1}"
      </span>
    }
  }
}

view DayLabel(column: Column, has_month: Bool) {
  if column.days > 1 {
    <div class="day fold"><b>"{column.days}"</b>" days"</div>
  } else {
    <div class="day">
      "{locale.date(column.first, :short_weekday)} "
      <b>"{column.first.day}"</b>
      if has_month or column.first.day == 1 { " {locale.date(column.first, :short_month)}" }
    </div>
  }
}

// The limit is labeled here. In the drawing, its label would be crossed by a line or hide one.
pub view Legend(fair: Fair, ahead: Outlook) {
  <ul class="legend">
    for weather in Weather.all { <li class="{weather.name}">"A {weather.name} call"</li> }
    <li class="shaded">"The most you could lose"</li>
    if drawn_limit(fair, ahead) is some(limit) {
      <li class="dashed"><span>"Limit {words.money(limit, fair.details.currency)}"</span></li>
    }
  </ul>
}
