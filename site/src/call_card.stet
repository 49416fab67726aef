// What one call would cost now, with the organizer's button for making it.
import calls
import widgets/dialog
import ../../src/call
import ../../src/fairs { Fair }
import ../../src/outlook { Choice }
import ./pieces { WeatherIcon }
import ./words

pub view CallCard(fair: Fair, choice: Choice) {
  live weather = choice.quote.weather
  live cost = words.money(choice.quote.cost, choice.quote.currency)
  live decision = calls.deciding_on(choice.quote)
  var is_asking = false

  <div class="call-card {@weather.name}">
    <h3><WeatherIcon weather={@weather}/>"A {@weather.name} call now"</h3>
    <p class="price">{@cost}</p>
    <p class="reason">
      if choice.wasted.is_empty() {
        "Nothing is lost"
      } else {
        "Lost on {choice.wasted.size.with_noun("arrangement", "arrangements")}"
      }
    </p>
    if fair.is_organizer {
      <button on.click={@is_asking = true}>"Call it {@weather.name}"</button>
    }
    if @is_asking {
      <dialog.AlertDialog aria-label="Make the call" on.close={@is_asking = false}>
        <form on.submit={await Server.call.make(fair.id, @decision.seen, form)}>
          <h2>"Go with the {@weather.name} plan?"</h2>
          <p>
            "The crew will keep {choice.needed.with_noun("arrangement", "arrangements")} and cancel {choice.unneeded}. "
            <strong>"A call can't be taken back."</strong>
          </p>
          <Bill choice={choice}/>
          <label>"A word to the crew (optional)" <textarea name="message"></textarea></label>
          <footer>
            <button type="button" on.click={@is_asking = false}>"Keep waiting"</button>
            <button class="primary">"Call it {@weather.name} for {@cost}"</button>
          </footer>
        </form>
      </dialog.AlertDialog>
    }
  </div>
}

// The arrangements that make up the cost of a call.
pub view Bill(choice: Choice) {
  live currency = choice.quote.currency

  <dl class="bill">
    for stake in choice.wasted {
      <div><dt>{stake.title}</dt><dd>{words.money(stake.terms.cost.units, @currency)}</dd></div>
    }
    <div class="sum">
      <dt>"Cost of the call"</dt><dd>{words.money(choice.quote.cost, @currency)}</dd>
    </div>
  </dl>
}
