// What the call cost, and how far the crew has got with it.
import ../../src/fairs { Fair, WeatherCall }
import ../../src/ledger { Ledger }
import ../../src/lists { Checklist }
import ../../src/outlook { Outlook }
import ./call_card { Bill }
import ./ledger_card { LedgerCard }
import ./pieces { CallBanner, PersonLabel }
import ./progress
import ./words

pub view Aftermath(
  fair: Fair,
  call: WeatherCall,
  ahead: Outlook,
  checklists: List<Checklist>,
  ledger: Ledger?,
) {
  <CallBanner call={call}/>
  <StillToSave fair={fair} checklists={checklists}/>
  if ledger is some(found) { <LedgerCard fair={fair.details} ledger={found}/> }
  <div class="columns">
    <section class="card stack wide">
      <h2>"Confirming and canceling"</h2>
      <ul class="list">
        for list in checklists key list.person.id { <ProgressRow fair_id={fair.id} list={list}/> }
      </ul>
    </section>
    <section class="card stack">
      <h2>"What waiting cost"</h2>
      if ahead.choices.first_where(it => it.quote.weather == call.weather) is some(choice) {
        <Bill choice={choice}/>
      }
    </section>
  </div>
}

// The call saves nothing by itself, since someone still has to cancel in time.
view StillToSave(fair: Fair, checklists: List<Checklist>) {
  live savable = checklists
    .flat_map(list => list.to_cancel)
    .filter(row => row.is_free_to_cancel and row.item.status != :canceled)
    .map(row => row.item.details.terms)
    .filter(terms => terms.cost.units > 0)

  if @savable.map(terms => terms.free_until).min() is some(soonest) {
    amount = words.money(@savable.sum(terms => terms.cost.units), fair.details.currency)
    <p class="alert warning">
      "Canceling in time will save another {amount}. The next free cancellation ends on {words.last_free_time(soonest, fair.details)}."
    </p>
  }
}

view ProgressRow(fair_id: Text, list: Checklist) {
  live total = progress.total(list)

  <li>
    <PersonLabel person={list.person}/>
    <div class="so-far">
      if list.person.is_me {
        <a href="/fairs/{fair_id}/list">{progress.summary(list)}</a>
      } else {
        <a href="/fairs/{fair_id}/crew/{list.person.id}">{progress.summary(list)}</a>
      }
      if @total > 0 {
        <progress
          aria-label="{list.person.name}'s progress"
          max={@total}
          value={@total - progress.left(list)}
        ></progress>
      }
    </div>
  </li>
}
