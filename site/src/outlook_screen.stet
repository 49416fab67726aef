// A fair's first screen: how long the call can wait, and what waiting costs.
import icons { Icon }
import ../../src/fairs { Fair }
import ../../src/ledger
import ../../src/lists
import ../../src/outlook { Outlook }
import ./advice
import ./aftermath { Aftermath }
import ./call_card { CallCard }
import ./fair_layout { FairLayout }
import ./measures { Measures }
import ./staircase { Legend, Staircase }
import ./step_table { StepTable }
import ./words

view OutlookScreen(fair_id: Text) at "/fairs/{fair_id}" in FairLayout {
  live fair = await Server.fairs.one(fair_id)
  live ahead = await Server.outlook.of(fair_id)
  live checklists = await Server.lists.all(fair_id)
  live ledger = await Server.ledger.of(fair_id)
  live has_new_times =
    @checklists.any(list => list.to_cancel.any(row => row.item.moves is not none))

  if @fair.call is some(call) {
    <Aftermath fair={@fair} call={call} ahead={@ahead} checklists={@checklists} ledger={@ledger}/>
  } else {
    <Undecided fair={@fair} ahead={@ahead}/>
  }
  <CostOfWaiting fair={@fair} ahead={@ahead} has_new_times={@has_new_times}/>
}

view Undecided(fair: Fair, ahead: Outlook) {
  <div class="undecided">
    <div class="advice">
      <p class="eyebrow">"Both plans are alive"</p>
      <h2>{advice.headline(fair.details, ahead)}</h2>
      if advice.next_rise(fair.details, ahead) is some(sentence) {
        <p class="point"><Icon name={icons.hourglass}/>{sentence}</p>
      }
      if advice.about_limit(fair.details, ahead) is some(sentence) {
        <p class="point" class.danger={ahead.limit is some(:passed(_))}>
          <Icon name={icons.wallet}/>{sentence}
        </p>
      }
      if not fair.is_organizer {
        <p class="point"><Icon name={icons.megaphone}/>"{fair.organizer} will make the call."</p>
      }
    </div>
    for choice in ahead.choices key choice.quote.weather { <CallCard fair={fair} choice={choice}/> }
  </div>
}

view CostOfWaiting(fair: Fair, ahead: Outlook, has_new_times: Bool) {
  live measures = Measures(fair.details, ahead)

  if not ahead.stairs.is_empty() {
    <section class="card stack">
      <header>
        <hgroup>
          <h2>"The cost of keeping both plans alive"</h2>
          if fair.call is some(call) {
            <p>"The staircase is as of the call, on {words.time(call.at)}."</p>
            if has_new_times {
              <p>
                "Its steps follow the times that have moved since. The cost of the call doesn't."
              </p>
            }
          } else {
            <p>"It's best to call a little before a step, so that the crew has time to cancel."</p>
          }
        </hgroup>
        <Legend measures={@measures} currency={fair.details.currency}/>
      </header>
      <Staircase fair={fair} stairs={ahead.stairs} measures={@measures}/>
      <StepTable fair={fair} stairs={ahead.stairs}/>
    </section>
  } else if fair.call is none {
    <div class="empty">
      <Icon name={icons.chart_no_axes_column_increasing}/>
      <h2>"No steps yet"</h2>
      <p>
        "Each arrangement that's for only one plan adds a step to the staircase, when its free cancellation ends."
      </p>
      <div class="row">
        <a class="button primary" href="/fairs/{fair.id}/arrangements">"Add arrangements"</a>
        if fair.is_organizer {
          <a class="button" href="/fairs/{fair.id}/crew">"Invite your crew"</a>
        }
      </div>
    </div>
  }
}
