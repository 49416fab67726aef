// Where the organizer changes a fair, or deletes it.
import calls
import editing { Draft }
import router
import widgets/dialog
import widgets/toasts
import ../../src/fairs { Fair }
import ./fair_fields { FairFields }
import ./fair_layout { FairLayout }

view SettingsScreen(fair_id: Text) at "/fairs/{fair_id}/settings" in FairLayout {
  live fair = await Server.fairs.one(fair_id)

  if @fair.is_organizer {
    <div class="columns">
      <FairEditor fair={@fair}/>
      <DeleteCard fair={@fair}/>
    </div>
  } else {
    <p class="empty">"Only {@fair.organizer}, the organizer, can change this fair."</p>
  }
}

view FairEditor(fair: Fair) {
  var draft = Draft.of(fair.details)

  <form
    class="card wide"
    edits={edit @draft}
    key={fair.id}
    on.submit={
      await Server.fairs.update(fair.id, form)
      toasts.show("Your changes are saved.", kind: :success)
    }
  >
    <h2>"About the fair"</h2>
    <FairFields fair={edit @draft}/>
    if @draft.currency.value() != fair.details.currency {
      <p class="alert warning">
        if fair.call is none {
          "Costs keep their numbers, and aren't converted. Anything that's confirmed will need confirming again."
        } else {
          "The call was made in {fair.details.currency.code}, so the currency has to stay."
        }
      </p>
    }
    <footer><button class="primary">"Save"</button></footer>
  </form>
}

view DeleteCard(fair: Fair) {
  live decision = calls.deciding_on(fair.details)

  fn delete() {
    question = "Delete {fair.details.name}?"
    if await dialog.confirm(
      question,
      detail: "This can't be undone.",
      accept: "Delete it",
      is_destructive: true,
    ) {
      await Server.fairs.delete(fair.id, @decision.seen)
      router.push("/")
    }
  }

  <section class="card stack">
    <h2>"Finished with it?"</h2>
    <p class="muted">"Deleting the fair removes its arrangements and lists, for the whole crew."</p>
    <div><button class="danger" on.click={await delete()}>"Delete this fair"</button></div>
  </section>
}
