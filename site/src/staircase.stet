// The drawing of what each call costs as the day approaches. Its lines stretch to fill the space,
// so the words and dots are laid over them as ordinary elements, which keep their size.
import locale
import ../../share/values { Currency }
import ../../share/weather { Weather }
import ../../src/fairs { Fair }
import ../../src/outlook { Stair }
import ./axes { Column }
import ./measures { Measures, right_margin }
import ./scroller { Scroller }
import ./stair_heights { cost_after, worst }
import ./words

pub view Staircase(fair: Fair, stairs: List<Stair>, measures: Measures) {
  live columns = measures.columns
  live top = measures.top

  <Scroller left={measures.scroll_to_now} width={measures.narrowest}>
    <div
      class="drawing"
      style.min-width="{measures.narrowest + measures.label_room}px"
      style.padding-left="{measures.label_room}px"
      style.padding-right="{right_margin}px"
    >
      <div class="plot">
        <div class="gone" style.width="{measures.now_x}%"></div>
        <Scale measures={measures} currency={fair.details.currency}/>
        <Lines stairs={stairs} columns={@columns} top={@top}/>
        if measures.limit is some(limit) {
          <div class="limit" style.top="{axes.y(@top, limit)}%"></div>
        }
        <Markers measures={measures} is_called={fair.call is not none}/>
        <Dots fair={fair} stairs={stairs} columns={@columns} top={@top}/>
      </div>
      <div class="days">
        for i, column in @columns {
          <DayLabel column={column} has_month={i == 0 or @columns[i - 1].days > 1}/>
        }
      </div>
    </div>
  </Scroller>
}

// The amounts, and a line across from each.
view Scale(measures: Measures, currency: Currency) {
  <div
    class="scale"
    style.width="{measures.label_room}px"
    style.margin-left="{-measures.label_room}px"
  >
    for level in measures.levels {
      <div class="level" style.top="{axes.y(measures.top, level)}%">
        <span>{words.money(level, currency)}</span>
      </div>
    }
  </div>
  for level in measures.levels {
    <div class="grid-line" style.top="{axes.y(measures.top, level)}%"></div>
  }
}

view Markers(measures: Measures, is_called: Bool) {
  <div class="marker opening" style.left="{measures.opening_x}%"><span>"Fair opens"</span></div>
  <div class="marker now" style.left="{measures.now_x}%">
    <span>
      if is_called { "Called" } else { "Now" }
    </span>
  </div>
}

// A path that runs level to each step, and then straight up.
fn path(stairs: [Stair], columns: [Column], top: Int, height: fn(Stair) -> Int) -> Text {
  risers = stairs.map(stair => {
    Text(
      "H{axes.x(columns, stair.step.after).to_fixed(2)} V{axes.y(top, height(stair)).to_fixed(2)}"
    )
  })

  "M0 100 {risers.join(" ")} H100"
}

view Lines(stairs: List<Stair>, columns: List<Column>, top: Int) {
  <svg viewBox="0 0 100 100" preserveAspectRatio="none">
    <path class="at-stake" d="{path(stairs, columns, top, worst)} V100 Z"/>
    for weather in Weather.all {
      <path
        class="line {weather.name}"
        d={path(stairs, columns, top, stair => cost_after(stair, weather))}
      />
    }
  </svg>
}

// Each step has its number on whichever lines rise there.
view Dots(fair: Fair, stairs: List<Stair>, columns: List<Column>, top: Int) {
  for i, stair in stairs key i {
    for weather in Weather.all {
      lost = stair.ending.filter(stake => not stake.terms.need.is_needed_in(weather))
      if lost.is_empty() { continue }
      cost = cost_after(stair, weather)
      <span
        class="dot {weather.name}"
        style.left="{axes.x(columns, stair.step.after)}%"
        style.top="{axes.y(top, cost)}%"
        data-tip="{locale.list(lost.map(stake => stake.title))}: after {words.last_free_time(stair.step.after, fair.details)}, a {weather.name} call costs {words.money(cost, fair.details.currency)}"
      >
        "{i + 1}"
      </span>
    }
  }
}

view DayLabel(column: Column, has_month: Bool) {
  if column.days > 1 {
    <div class="day fold"><b>"{column.days}"</b>" days"</div>
  } else {
    <div class="day">
      "{locale.date(column.first, :short_weekday)} "
      <b>"{column.first.day}"</b>
      if has_month or column.first.day == 1 { " {locale.date(column.first, :short_month)}" }
    </div>
  }
}

// The limit is labeled here. In the drawing, its label would be crossed by a line or hide one.
pub view Legend(measures: Measures, currency: Currency) {
  <ul class="legend">
    for weather in Weather.all { <li class="{weather.name}">"A {weather.name} call"</li> }
    <li class="shaded">"The most you could lose"</li>
    if measures.limit is some(limit) {
      <li class="dashed"><span>"Limit {words.money(limit, currency)}"</span></li>
    }
  </ul>
}
