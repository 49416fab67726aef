// The dialogs that add an arrangement and edit one.
import editing { Draft }
import widgets/dialog
import widgets/toasts
import ../../share/weather { Need }
import ../../src/arrangements { Details, Listed }
import ../../src/crew { Person }
import ../../src/fairs { Fair }
import ./layout { Field }
import ./pieces { NeedIcon }
import ./words

pub view NewArrangement(fair: Fair, people: List<Person>, on.close) {
  live my_id = people.first_where(person => person.is_me)?.id else ""
  var draft = Draft<Details>.blank().preset((edit new) => new.owner_id.set(@my_id))

  <dialog.AlertDialog aria-label="New arrangement" on.close={on.close()}>
    <form
      edits={edit @draft}
      key={fair.id}
      on.submit={
        await Server.arrangements.add(fair.id, form)
        toasts.show("It's in the plan.", kind: :success)
        on.close()
      }
    >
      <h2>"New arrangement"</h2>
      <Fields details={edit @draft} fair={fair} people={people}/>
      <footer>
        <button type="button" on.click={on.close()}>"Close"</button>
        <button class="primary">"Add"</button>
      </footer>
    </form>
  </dialog.AlertDialog>
}

pub view ArrangementEditor(fair: Fair, people: List<Person>, row: Listed, on.close) {
  var draft = Draft.of(row.item.details)
  live has_new_name_or_cost = @draft.title.value() != row.item.details.title
    or @draft.terms.cost.value() != row.item.details.terms.cost

  <dialog.AlertDialog aria-label="Edit arrangement" on.close={on.close()}>
    <form
      edits={edit @draft}
      key={row.item.id}
      on.submit={
        await Server.arrangements.update(fair.id, row.item.id, form)
        on.close()
      }
    >
      <h2>"Edit arrangement"</h2>
      <Fields
        details={edit @draft}
        fair={fair}
        people={people}
        undoes_confirmation={
          row.item.status is :confirmed and not row.has_lost and @has_new_name_or_cost
        }
      />
      <footer>
        <button type="button" on.click={on.close()}>"Close"</button>
        <button class="primary">"Save"</button>
      </footer>
    </form>
  </dialog.AlertDialog>
}

view Fields(
  edit details: Draft<Details>,
  fair: Fair,
  people: List<Person>,
  undoes_confirmation: Bool = false,
) {
  var opened_at = Clock.now()

  <Field
    label="What is it?"
    value={edit @details.title}
    placeholder="Marquee hire"
    required
    autofocus
  />
  <fieldset class="needs">
    <legend>"Needed for"</legend>
    for need in Need.all {
      <label class="{need.name}">
        <input type="radio" value={need} checked={edit @details.terms.need}/>
        <NeedIcon need={need}/>
        {need.label}
      </label>
    }
  </fieldset>
  <div class="pair">
    <Field
      label="Cost"
      hint="In {fair.details.currency.code}. It's lost if you cancel late."
      inputmode="decimal"
      value={edit @details.terms.cost}
      required
    />
    <Field
      label="Free to cancel until"
      hint={words.zone_hint()}
      type="datetime-local"
      value={edit @details.terms.free_until}
      required
    />
  </div>
  if undoes_confirmation {
    <p class="alert warning" role="alert">
      "Changing the name or cost undoes its confirmation, so it will need confirming again."
    </p>
  }
  if @details.terms.free_until.value() is some(until) {
    if until < @opened_at {
      <p class="alert warning">"That time has passed, so this can't be canceled free."</p>
    } else if until > fair.details.opens {
      <p class="alert warning">
        "That's after the fair opens, on {words.full_time(fair.details.opens)}."
      </p>
    }
  }
  <Field
    label="Who to contact"
    hint="A name, a number or a booking reference."
    value={edit @details.contact}
  />
  if fair.is_organizer {
    <label>
      "Looked after by"
      <select value={edit @details.owner_id}>
        for person in people {
          <option value={person.id}>"{person.name} ({person.part})"</option>
        }
      </select>
    </label>
  }
}
