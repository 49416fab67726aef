// Who is running the fair, and the link that brings in more of them.
import browser
import editing { Draft }
import icons { Icon }
import widgets/dialog
import widgets/toasts
import ../../src/crew { Person }
import ../../src/fairs
import ./fair_layout { FairLayout }
import ./layout { Field }
import ./pieces { PersonLabel }
import ./turnover_buttons { LeaveButton, OrganizerMenu }

view CrewScreen(fair_id: Text) at "/fairs/{fair_id}/crew" in FairLayout {
  live fair = await Server.fairs.one(fair_id)
  live everyone = await Server.crew.list(fair_id)

  <div class="columns">
    <section class="card stack wide">
      <h2>"The crew"</h2>
      <ul class="list">
        for person in @everyone.people {
          <PersonRow fair_id={fair_id} person={person} may_manage={@fair.is_organizer}/>
        }
      </ul>
    </section>
    if @everyone.join_code is some(code) { <LinkCard fair_id={fair_id} code={code}/> }
  </div>
}

view PersonRow(fair_id: Text, person: Person, may_manage: Bool) {
  var is_editing = false

  <li>
    <PersonLabel person={person}/>
    if person.is_organizer { <span class="badge primary">"Organizer"</span> }
    if person.is_me {
      <button class="small" on.click={@is_editing = true}>"Change my part"</button>
      if not person.is_organizer { <LeaveButton fair_id={fair_id}/> }
    } else {
      <a
        class="button small"
        aria-label="{person.name}'s list"
        href="/fairs/{fair_id}/crew/{person.id}"
      >
        "List"
      </a>
      if may_manage { <OrganizerMenu fair_id={fair_id} person={person}/> }
    }
    if @is_editing {
      <PartEditor fair_id={fair_id} person={person} on.close={@is_editing = false}/>
    }
  </li>
}

view PartEditor(fair_id: Text, person: Person, on.close) {
  var draft = Draft.of(person.part)

  <dialog.Dialog aria-label="Change your part" on.close={on.close()}>
    <form
      edits={edit @draft}
      key={person.id}
      on.submit={
        await Server.crew.set_part(fair_id, form)
        on.close()
      }
    >
      <Field label="Your part" value={edit @draft} required autofocus/>
      <footer>
        <button type="button" on.click={on.close()}>"Close"</button>
        <button class="primary">"Save"</button>
      </footer>
    </form>
  </dialog.Dialog>
}

view LinkCard(fair_id: Text, code: Text) {
  // Only the browser knows the site's address, and the server may be drawing this.
  var origin = ""
  live link = "{@origin}/join/{fair_id}#{code}"

  task read_origin { @origin = window.location.origin }

  fn copy_link() {
    if await Clipboard.write(@link) {
      toasts.show("The link is copied.", kind: :success)
    } else {
      toasts.show("Select the link, and copy it by hand.", kind: :warning)
    }
  }

  fn replace_link() {
    detail = "The old one stops working. Everyone who has joined stays."
    if await dialog.confirm("Replace the link?", detail: detail, accept: "Replace it") {
      await Server.crew.replace_link(fair_id)
    }
  }

  <section class="card stack">
    <h2>"Invite your crew"</h2>
    <p class="muted">
      "Send this link to each person who runs a part of the fair. Anyone who has it can join, and see the whole plan."
    </p>
    <input aria-label="Link to join" readonly data-never-store="" value={@link}/>
    <div class="row">
      <button class="primary" on.click={await copy_link()}>
        <Icon name={icons.link}/>"Copy link"
      </button>
      <button class="ghost" on.click={await replace_link()}>"Replace link"</button>
    </div>
  </section>
}
