// Everything that's been arranged, for either plan.
import calls
import fields
import icons { Icon }
import extra/data_table
import widgets/dialog
import ../../share/values { Currency, Money }
import ../../share/weather { Need, Weather }
import ../../src/arrangements { Listed }
import ../../src/crew
import ../../src/fairs
import ./arrangement_form { ArrangementEditor, NewArrangement }
import ./fair_layout { FairLayout }
import ./pieces { NeedBadge, WeatherIcon }
import ./standing { StandingLabel, standing_of }
import ./words

view ArrangementsScreen(fair_id: Text) at "/fairs/{fair_id}/arrangements" in FairLayout {
  live fair = await Server.fairs.one(fair_id)
  live listed = await Server.arrangements.list(fair_id)
  live everyone = await Server.crew.list(fair_id)
  var is_adding = false
  var editing_id: Text? = none

  <header>
    <h2>"Arrangements"</h2>
    <button class="primary" on.click={@is_adding = true}>
      <Icon name={icons.plus}/>"Add an arrangement"
    </button>
  </header>
  <dl class="plan-totals">
    for weather in Weather.all {
      <PlanTotal weather={weather} listed={@listed} currency={@fair.details.currency}/>
    }
  </dl>
  <ArrangementTable fair={@fair} listed={@listed} on.edit={@editing_id = value}/>

  if @is_adding {
    <NewArrangement fair={@fair} people={@everyone.people} on.close={@is_adding = false}/>
  }
  if @listed.first_where(row => row.item.id == @editing_id) is some(row) {
    <ArrangementEditor
      fair={@fair}
      people={@everyone.people}
      row={row}
      on.close={@editing_id = none}
    />
  }
}

view PlanTotal(weather: Weather, listed: List<Listed>, currency: Currency) {
  live needed =
    listed.map(row => row.item.details.terms).filter(it => it.need.is_needed_in(weather))

  <div class="{weather.name}">
    <dt><WeatherIcon weather={weather}/>"The {weather.name} plan"</dt>
    <dd class="total">{words.money(@needed.sum(it => it.cost.units), currency)}</dd>
    <dd class="muted">{@needed.size.with_noun("arrangement", "arrangements")}</dd>
  </div>
}

// What the table sorts, filters and searches by. It has every cell's text, so a search finds it.
data Row {
  id: Text,
  title: Text,
  contact: Text,
  need: Need,
  owner: Text,
  cost: Money,
  cost_text: Text,
  free_until: Moment,
  free_until_text: Text,
  status: Text,
}

Row is fields.Fields

fn Row.new(fair: fairs.Fair, listed: Listed) -> Row {
  details = listed.item.details
  time = words.last_free_time(details.terms.free_until, fair.details)
  Row {
    id: listed.item.id,
    title: details.title,
    contact: details.contact,
    need: details.terms.need,
    owner: listed.owner,
    cost: details.terms.cost,
    cost_text: words.money(details.terms.cost.units, fair.details.currency),
    free_until: details.terms.free_until,
    free_until_text: if listed.is_free_to_cancel { time } else { "{time} (passed)" },
    status: standing_of(fair, listed).label,
  }
}

fn columns() -> List<data_table.Column> {
  plans = Need.all.map(need => data_table.FilterOption { value: need.name, label: need.label })
  [
    data_table.column("title", "Arrangement", cell_class: "wrap", also_shows: ["contact"]),
    data_table.column("need", "Plan", options: plans),
    data_table.column("owner", "Person", filter: true),
    data_table.column("free_until", "Last free cancellation", also_shows: ["free_until_text"]),
    data_table.column("status", "Status"),
    data_table.column("cost", "Cost", also_shows: ["cost_text"]),
    data_table.actions_column("Changes", width: 96),
  ]
}

view ArrangementTable(fair: fairs.Fair, listed: List<Listed>, on.edit: Text) {
  live table = data_table.table(
    listed.map(it => Row(fair, it)),
    row => row.id,
    columns(),
    default_sort: "free_until",
  )
  live by_id = Map.of(listed, it => (it.item.id, it))

  <data_table.DataTable
    table={@table}
    label="Arrangements"
    empty="Nothing yet. Add what you've booked for dry weather, wet weather or both."
  >
    view cell(row, field) {
      whole = @by_id.get(row.id) else return
      match field {
        "title" => <div><strong>{row.title}</strong><small>{row.contact}</small></div>
        "need" => <NeedBadge need={row.need}/>
        "owner" => "{row.owner}"
        "free_until" => <span class.muted={not whole.is_free_to_cancel}>{row.free_until_text}</span>
        "status" => <StandingLabel standing={standing_of(fair, whole)}/>
        "cost" => "{row.cost_text}"
        else => if whole.may_change {
          <RowButtons fair_id={fair.id} listed={whole} on.edit={on.edit(row.id)}/>
        }
      }
    }
  </data_table.DataTable>
}

view RowButtons(fair_id: Text, listed: Listed, on.edit) {
  live decision = calls.deciding_on(listed.item)
  live title = listed.item.details.title

  fn remove() {
    detail = "It will no longer count in any cost, or be on anyone's list. If it's booked, cancel it with the supplier first."
    if await dialog.confirm(
      "Remove {@title}?",
      detail: detail,
      accept: "Remove it",
      is_destructive: true,
    ) {
      await Server.arrangements.remove(fair_id, @decision.seen)
    }
  }

  <div class="row-buttons">
    <button
      class="ghost icon small"
      aria-label="Edit {@title}"
      data-tip="Edit"
      on.click={on.edit()}
    >
      <Icon name={icons.pencil}/>
    </button>
    if not listed.has_lost {
      <button
        class="ghost icon small"
        aria-label="Remove {@title}"
        data-tip="Remove"
        on.click={await remove()}
      >
        <Icon name={icons.trash}/>
      </button>
    }
  </div>
}
