// One person's list of what to cancel and what to confirm.
import calls
import icons { Icon }
import ../../src/arrangements { Listed, Status }
import ../../src/fairs { Fair }
import ../../src/lists { Checklist, Priced }
import ./fair_layout { FairLayout }
import ./list_row { ListRow, UndoQuestion }
import ./pieces { CallBanner }
import ./progress

view MyListScreen(fair_id: Text) at "/fairs/{fair_id}/list" in FairLayout {
  live fair = await Server.fairs.one(fair_id)
  live checklists = await Server.lists.all(fair_id)

  if @checklists.first_where(it => it.person.is_me) is some(list) {
    <WholeList fair={@fair} list={list}/>
  }
}

view TheirListScreen(
  fair_id: Text,
  person_id: Text,
) at "/fairs/{fair_id}/crew/{person_id}" in FairLayout {
  live fair = await Server.fairs.one(fair_id)
  live checklists = await Server.lists.all(fair_id)

  if @checklists.first_where(it => it.person.id == person_id) is some(list) {
    <WholeList fair={@fair} list={list}/>
  } else {
    <p class="empty">"That person isn't on the crew."</p>
  }
}

view WholeList(fair: Fair, list: Checklist) {
  if fair.call is some(call) { <CallBanner call={call}/> }
  <header>
    <hgroup>
      <h2>
        if list.person.is_me { "Your list" } else { "{list.person.name}'s list" }
      </h2>
      <p>"{list.person.part} · {progress.summary(list)}"</p>
    </hgroup>
    <button class="ghost wide-only" on.click={Window.print()}>
      <Icon name={icons.printer}/>"Print"
    </button>
  </header>
  if progress.total(list) + list.on_hold.size == 0 {
    <p class="empty">"There are no arrangements on this list."</p>
  }
  <div class="columns">
    <Group fair={fair} rows={list.to_cancel} goal={:canceled} heading="To cancel" id="to-cancel">
      "Start with the ones that are still free to cancel."
    </Group>
    <Group
      fair={fair}
      rows={list.to_confirm}
      goal={:confirmed}
      heading="To confirm"
      id="to-confirm"
    >
      if fair.call is none {
        "These are needed whatever the weather."
      } else {
        "These are going ahead."
      }
    </Group>
    <Group
      fair={fair}
      rows={list.on_hold}
      goal={:confirmed}
      heading="Waiting for the call"
      id="on-hold"
    >
      "Keep these alive until {fair.organizer} calls the weather. One that's confirmed early may still have to be canceled."
    </Group>
  </div>
}

// `goal` is the status that ticks a row off.
view Group(
  fair: Fair,
  rows: List<Listed>,
  goal: Status,
  heading: Str,
  children: view(),
  ...section,
) {
  // Where canceling can still save money, that comes first.
  live ordered = rows.sorted_by(row => goal is :canceled and not row.is_free_to_cancel)

  // This isn't in the row's view, so that the question outlasts a row that's given to someone else.
  var undoing: Listed? = none

  action undo(seen: calls.Seen<Priced>) {
    overlap if running

    @undoing = none
    await Server.lists.mark(fair.id, seen, :held)
  }

  if not rows.is_empty() {
    <section class="card stack" ...>
      <hgroup><h3>{heading}</h3><p>children()</p></hgroup>
      <ul class="list">
        for row in @ordered key row.item.id {
          <ListRow fair={fair} row={row} goal={goal} on.ask_to_undo={@undoing = row}/>
        }
      </ul>
    </section>
  }
  if @undoing is some(row) {
    <UndoQuestion fair={fair} row={row} on.accept={undo(value)} on.close={@undoing = none}/>
  }
}
