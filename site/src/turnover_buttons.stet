// The buttons that change who is on a crew, and who is in charge of it.
import icons { Icon }
import router
import widgets/dialog
import widgets/menus
import ../../src/crew { Person }
import ../../src/turnover

pub view OrganizerMenu(fair_id: Text, person: Person) {
  <menus.Menu class="ghost icon small" aria-label="More for {person.name}">
    view label() { <Icon name={icons.ellipsis}/> }
    <menus.MenuItem on.click={hand_over(fair_id, person)}>"Make the organizer"</menus.MenuItem>
    <menus.MenuItem on.click={remove(fair_id, person)}>"Take off the crew"</menus.MenuItem>
  </menus.Menu>
}

pub view LeaveButton(fair_id: Text) {
  <button class="ghost small" on.click={leave(fair_id)}>"Leave"</button>
}

action hand_over(fair_id: Text, person: Person) {
  skip if running

  if await dialog.confirm(
    "Make {person.name} the organizer?",
    detail: "You'll stay on the crew, but only they will be able to call the weather.",
    accept: "Hand over",
  ) {
    await Server.turnover.hand_over(fair_id, person.id)
  }
}

action remove(fair_id: Text, person: Person) {
  skip if running

  if await dialog.confirm(
    "Take {person.name} off the crew?",
    detail: "Their arrangements move to your list, and the link to join is replaced.",
    accept: "Take them off",
    is_destructive: true,
  ) {
    await Server.turnover.remove(fair_id, person.id)
  }
}

action leave(fair_id: Text) {
  skip if running

  if await dialog.confirm(
    "Leave this crew?",
    detail: "To come back, you'll need the organizer's link.",
    accept: "Leave the crew",
  ) {
    await Server.turnover.leave(fair_id)
    router.push("/")
  }
}
