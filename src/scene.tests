// The fair that most scenes start from, and the steps that they share. A scene begins on Monday,
// March 1, 2027, just after 09:00 UTC, and the fair opens that Saturday.
import calls { Edit, ExportCall, Seen }
import time
import server/scenarios { TestClient, checkpoint, kill, start, wait }
import ../share/values { Amount, Currency, Money, Title, When }
import ../share/weather { Need, Weather }
import ./account { joined, signed_in }
import ./arrangements { Arrangement, Status }
import ./call
import ./costs { Terms }
import ./crew
import ./fairs
import ./lists
import ./people

// Ann is the organizer, Bo looks after the food, and Cy the stage.
pub data Scene { id: Text, ann: TestClient, bo: TestClient, cy: TestClient }

// As in "2028-06-05T12:00".
pub fn utc(written: Str) -> When { time.parse("{written}:00Z") else panic("no such time") }

pub fn march(day: Int, hour: Int) -> When { utc("2027-03-{day.zero_pad(2)}T{hour.zero_pad(2)}:00") }

pub fn wait_until(at: Moment) { wait(at - Moment.from_ms(checkpoint().at)) }

// A long wait moves the clock in jumps, which would make a reminder look late. This lands on each
// hour, when those of the scenes fall due, and gives the server a few seconds there.
pub fn run_until(at: Moment) {
  loop {
    next_hour = Moment.from_ms(checkpoint().at).round_down(1h) + 1h
    if next_hour > at { return }
    wait(next_hour - Moment.from_ms(checkpoint().at), jumps: 2)
    wait(5s)
  }
}

// Kills the server, and starts it again.
pub fn restart() {
  kill()
  start([])
}

pub fn empty_fair() -> Scene {
  (ann, bo, cy) = (joined("Ann"), joined("Bo"), joined("Cy"))
  details = fairs.Details { name: "Spring Fair", opens: march(6, 10), loss_limit: 700 }
  id = ann.send(Server.fairs.start("America/New_York", details))
  bo.send(Server.crew.join(id, link_code(ann, id), "Food"))
  cy.send(Server.crew.join(id, link_code(ann, id), "Stage"))
  Scene { id, ann, bo, cy }
}

pub fn link_code(organizer: TestClient, fair_id: Str) -> Text {
  organizer.send(Server.crew.list(fair_id)).join_code else panic("the organizer gets the code")
}

// By hand, its staircase is:
//
//   after            call dry   call wet
//   Tuesday 17:00    $600       $0
//   Wednesday 12:00  $600       $150
//   Thursday 12:00   $850       $1,050
//   Friday 18:00     $890.50    $1,050
pub fn spring_fair() -> Scene {
  fair = empty_fair()
  arrange(fair.ann, fair.id, "Toilets", :both, 320, march(2, 9))
  arrange(fair.bo, fair.id, "Soup urns", :wet, 40.50, march(5, 18))
  arrange(fair.bo, fair.id, "Marquee", :wet, 600, march(2, 17))
  arrange(fair.bo, fair.id, "Ice cream van", :dry, 150, march(3, 12))
  arrange(fair.cy, fair.id, "Outdoor stage", :dry, 900, march(4, 12))
  arrange(fair.cy, fair.id, "Village hall", :wet, 250, march(4, 12))
  fair
}

// The Spring Fair, which Ann has called wet for $0 on Monday. Nobody does anything more `until`
// then.
pub fn wet_fair(until: Moment? = none) -> Scene {
  fair = spring_fair()
  fair.ann.send(calling(fair.id, :wet, 0))
  if until is some(at) { wait_until(at) }
  fair
}

pub fn arrange(
  person: TestClient,
  fair_id: Str,
  title: Title,
  need: Need,
  cost: Amount,
  until: When,
) {
  details = entry(own_id(person, fair_id), title, need, cost, until)
  person.send(Server.arrangements.add(fair_id, details))
}

pub fn entry(
  owner_id: Str,
  title: Title,
  need: Need,
  cost: Amount,
  until: When,
) -> arrangements.Details {
  arrangements.Details { title, terms: Terms { need, cost, free_until: until }, owner_id }
}

pub fn own_id(person: TestClient, fair_id: Str) -> Text {
  people = person.send(Server.crew.list(fair_id)).people
  people.first_where(it => it.is_me)?.id else panic("they aren't on the crew")
}

// The arrangement as this person would see it now.
pub fn find(person: TestClient, fair_id: Str, title: Str) -> Arrangement {
  rows = person.send(Server.arrangements.list(fair_id))
  rows.first_where(row => row.item.details.title == title)?.item else panic("it isn't listed")
}

// The arrangement as a list in dollars would show it.
pub fn priced(item: Arrangement) -> Seen<lists.Priced> {
  Seen.of(lists.Priced { item, currency: :usd })
}

pub fn tick(person: TestClient, fair_id: Str, title: Str, status: Status) {
  person.send(Server.lists.mark(fair_id, priced(find(person, fair_id, title)), status))
}

pub fn correct(person: TestClient, fair_id: Str, title: Str, charge: Money) {
  person.send(Server.lists.correct_charge(fair_id, Seen.of(find(person, fair_id, title)), charge))
}

pub fn revise(
  person: TestClient,
  fair_id: Str,
  title: Str,
  make_edit: fn(edit arrangements.Details),
) {
  item = find(person, fair_id, title)
  var details = copy item.details
  make_edit(edit details)
  _ = person.send(Server.arrangements.update(fair_id, item.id, Edit.of(item.details, details)))
}

pub fn move(person: TestClient, fair_id: Str, title: Str, until: When) {
  revise(person, fair_id, title, details => { details.terms.free_until = until })
}

pub fn give(organizer: TestClient, fair_id: Str, title: Str, taker: TestClient) {
  revise(organizer, fair_id, title, details => { details.owner_id = own_id(taker, fair_id) })
}

pub fn change_fair(organizer: TestClient, fair_id: Str, make_edit: fn(edit fairs.Details)) {
  was = organizer.send(Server.fairs.one(fair_id)).details
  var details = copy was
  make_edit(edit details)
  _ = organizer.send(Server.fairs.update(fair_id, Edit.of(was, details)))
}

pub fn set_currency(organizer: TestClient, fair_id: Str, currency: Currency) {
  change_fair(organizer, fair_id, details => { details.currency = currency })
}

pub fn delete_fair(organizer: TestClient, fair_id: Str) {
  details = organizer.send(Server.fairs.one(fair_id)).details
  organizer.send(Server.fairs.delete(fair_id, Seen.of(details)))
}

pub fn disable_account(person_id: Str) {
  signed_in("admin").send(Server.people.set_disabled(person_id, true))
}

pub fn enable_account(person_id: Str) {
  signed_in("admin").send(Server.people.set_disabled(person_id, false))
}

// The call, from a screen that showed it as costing `cost`.
pub fn calling(
  fair_id: Str,
  weather: Weather,
  cost: Amount,
  currency: Currency = :usd,
) -> ExportCall<()> {
  Server.call.make(fair_id, Seen.of(call.Quote { weather, cost: cost.units, currency }), "")
}
