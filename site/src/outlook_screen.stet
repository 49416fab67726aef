// A fair's first screen: how long the call can wait, and what waiting costs.
import icons { Icon }
import ../../src/fairs { Fair }
import ../../src/outlook { Outlook }
import ./advice
import ./call_card { CallCard }
import ./fair_layout { FairLayout }
import ./pieces { CallBanner }

view OutlookScreen(fair_id: Text) at "/fairs/{fair_id}" in FairLayout {
  live fair = await Server.fairs.one(fair_id)
  live ahead = await Server.outlook.of(fair_id)

  if @fair.call is some(call) {
    <CallBanner call={call}/>
  } else {
    <Undecided fair={@fair} ahead={@ahead}/>
  }
}

view Undecided(fair: Fair, ahead: Outlook) {
  <div class="undecided">
    <div class="advice">
      <p class="eyebrow">"Both plans are alive"</p>
      <h2>{advice.headline(fair.details, ahead)}</h2>
      if advice.next_rise(fair.details, ahead) is some(sentence) {
        <p class="point"><Icon name={icons.hourglass}/>{sentence}</p>
      }
      if advice.about_limit(fair.details, ahead) is some(sentence) {
        <p class="point" class.danger={ahead.limit is some(:passed(_))}>
          <Icon name={icons.wallet}/>{sentence}
        </p>
      }
      if not fair.is_organizer {
        <p class="point"><Icon name={icons.megaphone}/>"{fair.organizer} will make the call."</p>
      }
    </div>
    for choice in ahead.choices key choice.quote.weather { <CallCard fair={fair} choice={choice}/> }
  </div>
}
