// One arrangement on a list, with the button that ticks it off.
import calls
import icons { Icon }
import widgets/dialog
import ../../share/values { Currency, Money }
import ../../src/arrangements { Listed, Status }
import ../../src/fairs { Fair }
import ../../src/lists { Priced }
import ./layout { Field }
import ./pieces { NeedBadge }
import ./standing { StandingLabel, standing_of }
import ./words

pub view ListRow(fair: Fair, row: Listed, goal: Status, on.ask_to_undo) {
  live decision = calls.deciding_on(priced(fair, row))
  live details = row.item.details
  live is_done = row.item.status == goal

  // This isn't in the dialog's view, which would miss a change from before it opened.
  live correction = calls.deciding_on(row.item)
  var is_correcting = false

  <li class.done={@is_done}>
    <div class="what">
      <p class="row"><strong>{@details.title}</strong><NeedBadge need={@details.terms.need}/></p>
      if not @details.contact.is_blank() { <p class="contact">{@details.contact}</p> }
      <Stakes fair={fair} row={row}/>
      <Record row={row} currency={fair.details.currency}/>
    </div>
    if @is_done {
      <div class="row">
        <StandingLabel standing={standing_of(fair, row)}/>
        if row.may_change and row.charge is not none {
          <button
            class="small"
            aria-label="Correct charge: {@details.title}"
            on.click={@is_correcting = true}
          >
            "Correct charge"
          </button>
        }
        if row.may_change {
          <button
            class="small"
            aria-label="Undo {@details.title}"
            on.click={
              if row.item.status is :canceled {
                on.ask_to_undo()
              } else {
                await Server.lists.mark(fair.id, @decision.seen, :held)
              }
            }
          >
            "Undo"
          </button>
        }
      </div>
    } else if row.may_change {
      <button
        aria-label="Mark {goal.name}: {@details.title}"
        on.click={await Server.lists.mark(fair.id, @decision.seen, goal)}
      >
        <Icon name={if goal is :confirmed { icons.check } else { icons.x }}/>
        "Mark {goal.name}"
      </button>
    }

    // This stays open if someone undoes the tick, so that a save is refused with the reason.
    if @is_correcting {
      <ChargeDialog
        row={row}
        currency={fair.details.currency}
        on.save={await Server.lists.correct_charge(fair.id, @correction.seen, value.charge)}
        on.close={@is_correcting = false}
      />
    }
  </li>
}

fn priced(fair: Fair, row: Listed) -> Priced {
  Priced { item: row.item, currency: fair.details.currency }
}

data Correction { charge: Money }

view ChargeDialog(row: Listed, currency: Currency, on.save: Correction, on.close) {
  <dialog.AlertDialog aria-label="Correct the charge" on.close={on.close()}>
    <form
      on.submit={
        await on.save(form)
        await on.close()
      }
    >
      <h2>"Correct the charge"</h2>
      <div>
        <p><strong>{row.item.details.title}</strong></p>
        <Record row={row} currency={currency}/>
      </div>
      if row.charge is none {
        <p class="alert warning" role="alert">"It's no longer marked as canceled."</p>
      }
      <Field
        label="What the supplier charged"
        hint="From zero to its cost of {words.money(row.item.details.terms.cost.units, currency)}."
        name="charge"
        inputmode="decimal"
        required
        autofocus
      />
      <footer>
        <button type="button" on.click={on.close()}>"Close"</button>
        <button class="primary">"Save"</button>
      </footer>
    </form>
  </dialog.AlertDialog>
}

// `row` is as it was when Undo was pressed, so the answer is refused if it has changed since.
pub view UndoQuestion(fair: Fair, row: Listed, on.accept: calls.Seen<Priced>, on.close) {
  live decision = calls.deciding_on(priced(fair, row))
  live terms = row.item.details.terms

  <dialog.AlertDialog aria-label="Undo the cancellation" on.close={on.close()}>
    <form on.submit={on.accept(@decision.seen)}>
      <h2>"Undo the cancellation?"</h2>
      <div>
        <p><strong>{row.item.details.title}</strong></p>
        <Record row={row} currency={fair.details.currency}/>
      </div>
      <p>
        "This record and its charge will be discarded. If it's marked as canceled again after its last free time, {words.last_free_time(@terms.free_until, fair.details)}, it's charged the whole cost of {words.money(@terms.cost.units, fair.details.currency)}."
      </p>
      <footer>
        <button type="button" autofocus on.click={on.close()}>"Keep it canceled"</button>
        <button class="danger">"Discard the record"</button>
      </footer>
    </form>
  </dialog.AlertDialog>
}

view Stakes(fair: Fair, row: Listed) {
  live terms = row.item.details.terms
  live is_to_cancel = row.has_lost and row.item.status != :canceled

  <p class="stakes" class.urgent={@is_to_cancel and row.is_free_to_cancel}>
    {words.money(@terms.cost.units, fair.details.currency)}
    if row.item.status != :canceled {
      if row.is_free_to_cancel { " · Free to cancel until " } else { " · Free cancellation ended " }
      {words.last_free_time(@terms.free_until, fair.details)}
    }
    if @is_to_cancel and row.item.status is :confirmed { " · It was confirmed before the call" }
  </p>
}

view Record(row: Listed, currency: Currency) {
  if row.canceled_by is some(name) and row.item.cancellation?.marked is some(marked) {
    <p class="record">"Canceled by {name} on {words.time(marked.at)}"</p>
  }
  if row.charge is some(charge) {
    <p class="record charge">"Charge: {words.money(charge.units, currency)}"</p>
  }
}
