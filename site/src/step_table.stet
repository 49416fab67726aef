// The staircase's steps, in figures.
import fields
import extra/data_table
import ../../src/fairs { Fair }
import ../../src/outlook { Stair }
import ./pieces { NeedIcon }
import ./words

data Row { number: Int }

Row is fields.Fields

// The order is the point, so no column sorts.
const columns = [
  data_table.column("step", "After free cancellation ends", cell_class: "wrap", has_data: false),
  data_table.column("dry", "A dry call costs", numeric: true, has_data: false),
  data_table.column("wet", "A wet call costs", numeric: true, has_data: false),
]

pub view StepTable(fair: Fair, stairs: List<Stair>) {
  live rows = List.filled_by(stairs.size, i => Row { number: i + 1 })
  live table = data_table.table(@rows, row => "{row.number}", columns)

  <data_table.Table table={@table} label="Steps">
    view cell(row, field) {
      stair = stairs.get(row.number - 1) else return
      match field {
        "step" => <StepCell fair={fair} number={row.number} stair={stair}/>
        "dry" => "{words.money(stair.step.if_dry, fair.details.currency)}"
        else => "{words.money(stair.step.if_wet, fair.details.currency)}"
      }
    }
  </data_table.Table>
  if @table.page_count > 1 { <data_table.Footer table={@table}/> }
}

view StepCell(fair: Fair, number: Int, stair: Stair) {
  <div class="step">
    <p class="when" class.muted={stair.is_past}>
      <b>"{number}"</b>
      " {words.last_free_time(stair.step.after, fair.details)}"
      if stair.is_past {
        if fair.call is none { " (passed)" } else { " (before the call)" }
      }
    </p>
    <div>
      for stake in stair.ending {
        <p class="stake {stake.terms.need.name}">
          <NeedIcon need={stake.terms.need}/>
          "{stake.title}, {words.money(stake.terms.cost.units, fair.details.currency)}"
        </p>
      }
    </div>
  </div>
}
