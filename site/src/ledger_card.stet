// What the losing plan has really cost, and how that differs from the cost of the call.
import ../../share/values { Currency }
import ../../src/fairs { Details }
import ../../src/ledger { Entry, Ledger }
import ./words

pub view LedgerCard(fair: Details, ledger: Ledger) {
  live lost = words.money(ledger.lost, fair.currency)

  <section class="card stack" id="ledger">
    <h2>"The losing plan's account"</h2>
    <div class="columns">
      <dl class="totals">
        <div>
          <dt>"Saved"</dt><dd class="figure">{words.money(ledger.saved, fair.currency)}</dd>
        </div>
        <div>
          <dt>"Still to save"</dt>
          <dd class="figure">{words.money(ledger.still_to_save, fair.currency)}</dd>
        </div>
        <div class.over={ledger.is_above_limit}>
          <dt>"Lost"</dt>
          <dd class="figure">{@lost}</dd>
          if ledger.is_above_limit and fair.loss_limit is some(most) {
            <dd class="remark">
              "That's above the limit of {words.money(most.units, fair.currency)}."
            </dd>
          }
        </div>
      </dl>
      <div class="explanation wide">
        <p class="part">
          <span>"Cost of the call"</span>
          <span class="amount">{words.money(ledger.cost_of_call, fair.currency)}</span>
        </p>
        <Part
          label="Lost since the call"
          sign="+"
          entries={ledger.lost_since_call}
          currency={fair.currency}
        />
        <Part label="Refunded" sign="−" entries={ledger.refunded} currency={fair.currency}/>
        <Part
          label="Free to cancel again"
          sign="−"
          entries={ledger.free_again}
          currency={fair.currency}
        />
        <p class="part outcome"><span>"Lost"</span><span class="amount">{@lost}</span></p>
      </div>
    </div>
  </section>
}

view Part(label: Str, sign: Str, entries: List<Entry>, currency: Currency) {
  if not entries.is_empty() {
    <p class="part">
      <span>{label}</span>
      <span class="amount">"{sign} {words.money(entries.sum(it => it.amount), currency)}"</span>
    </p>
    <ul aria-label={label}>
      for entry in entries {
        <li>
          <div>
            <span>{entry.title}</span>
            <small>
              {entry.owner}
              if entry.is_canceled { " · Canceled" } else { " · Not canceled" }
            </small>
          </div>
          <span class="amount">{words.money(entry.amount, currency)}</span>
        </li>
      }
    </ul>
  }
}
