// These tests break each rule in `State.rules` and `State.invariants` on purpose. The mutations
// never do, so nothing else would notice if a rule were weakened or removed.

const noon = Moment.from_seconds(1_803_902_400)

fn fair_of(organizer_id: Str, call: WeatherCall? = none) -> Fair {
  Fair { details: FairDetails { name: "Spring Fair", opens: noon }, organizer_id, call }
}

// If it's canceled, its owner did that at the last free moment.
fn booking(owner_id: Str, need: Need, status: Status = :held) -> Arrangement {
  terms = Terms { need, cost: 10, free_until: noon }
  record = Cancellation { charge: 0, marked: Marking { person_id: owner_id, at: noon } }
  cancellation: Cancellation? = if status is :canceled { record } else { none }
  Arrangement {
    details: ArrangementDetails { title: "Something", terms, owner_id },
    status,
    cancellation,
  }
}

fn put(edit db: State, id: Str, take arrangement: Arrangement) {
  db.arrangements.put(("fair", id), Private("fair", arrangement))
}

// Ann has a fair, with Bo and Cy on its crew. Bo has a van for dry weather and a marquee for wet.
fn open_fair() -> State {
  var db = State {}
  db.fairs.insert("fair", fair_of("ann"))
  db.join_codes.insert("fair", Private("fair", "secret"))
  for id in ["ann", "bo", "cy"] { db.crew.insert(("fair", id), Member { part: "Stalls" }) }
  put(edit db, "van", booking("bo", :dry))
  put(edit db, "marquee", booking("bo", :wet))
  db
}

fn start_fair(edit db: State, organizer_id: Str, id: Str = "other") {
  db.fairs.put(id, fair_of(organizer_id))
  db.join_codes.put(id, Private(id, "secret"))
  db.crew.put((id, organizer_id), Member { part: "Everything" })
}

fn call(edit db: State, weather: Weather, at: Moment) {
  db.fairs.put("fair", fair_of("ann", WeatherCall { weather, at }))
  db.alarms.put("fair", Alarm.at_once(noon))
}

fn switch_to_euros(edit db: State) {
  _ = db.fairs.update("fair", fair => { fair.details.currency = :eur })
}

fn first_broken(before: State, user_id: Str, role: Int, make_edit: fn(edit State)) -> Text? {
  var after = copy before, tx = saved_state.fake_tx(user_id, noon, role)
  make_edit(edit after)
  saved_state.run_rules(before, after, edit tx)
  tx.broken_rule.map(rule => "{rule.text()}")
}

fn is_allowed(user_id: Str, role: Int = 0, make_edit: fn(edit State)) -> Bool {
  first_broken(open_fair(), user_id, role, make_edit) is none
}

fn is_allowed_once_wet(user_id: Str, make_edit: fn(edit State)) -> Bool {
  var before = open_fair()
  call(edit before, :wet, noon)
  first_broken(before, user_id, 0, make_edit) is none
}

test "only staff can set someone else's name" {
  expect is_allowed("ann", current => current.names.put("ann", "Ann"))
  expect not is_allowed("bo", current => current.names.put("ann", "Ann"))
  expect is_allowed("bo", Role.staff.rank(), current => current.names.put("ann", "Ann"))
}

test "only its organizer changes a fair" {
  expect is_allowed("bo", db => start_fair(edit db, "bo"))
  expect not is_allowed("bo", db => start_fair(edit db, "ann"))
  expect not is_allowed("bo", db => db.fairs.put("fair", fair_of("bo")))
  expect not is_allowed("bo", db => db.fairs.remove("fair"))
  expect not is_allowed("bo", db => db.join_codes.put("fair", Private("fair", "known")))
}

test "nobody takes on more than 100 fairs, but someone who has more can still run them" {
  (count, rule) = (each(99, 100, 101), "nobody takes on more than 100 fairs")
  var before = open_fair()
  for number in 0..count { start_fair(edit before, "bo", id: "market {number}") }

  expected: Text? = if count < 100 { none } else { rule }
  expect first_broken(before, "bo", 0, db => start_fair(edit db, "bo")) == expected
  expect first_broken(before, "ann", 0, db => db.fairs.put("fair", fair_of("bo"))) == expected
  called = fair_of("bo", WeatherCall { weather: :wet, at: noon })
  expect first_broken(before, "bo", 0, db => {
    db.fairs.put("market 0", called)
    db.alarms.put("market 0", Alarm.at_once(noon))
  }) is none
}

test "people join by themselves, and only the organizer takes someone else off the crew" {
  expect is_allowed("di", db => db.crew.put(("fair", "di"), Member { part: "Gates" }))
  expect not is_allowed("ann", db => db.crew.put(("fair", "di"), Member { part: "Gates" }))
  expect is_allowed(each("ann", "cy"), db => db.crew.remove(("fair", "cy")))
  expect not is_allowed("bo", db => db.crew.remove(("fair", "cy")))
}

test "an arrangement is only changed by its owner or the organizer" {
  expect is_allowed(each("ann", "bo"), db => put(edit db, "van", booking("bo", :both)))
  expect not is_allowed("cy", db => put(edit db, "van", booking(each("bo", "cy"), :both)))
  expect not is_allowed("cy", db => db.arrangements.remove(("fair", "van")))
  expect not is_allowed("bo", db => put(edit db, each("van", "new"), booking("cy", :dry)))
}

test "an arrangement is only given to someone on its fair's crew" {
  expect is_allowed("ann", db => put(edit db, "van", booking("cy", :dry)))
  expect not is_allowed(each("ann", "di"), db => put(edit db, "new", booking("di", :dry)))
  expect not is_allowed("bo", db => {
    db.arrangements.put(("fair", "van"), Private("other", booking("bo", :dry)))
  })
}

test "only the organizer makes the call, once, and it can't be backdated" {
  expect is_allowed("ann", db => call(edit db, :wet, noon))
  expect not is_allowed("bo", each(0, Role.admin.rank()), db => call(edit db, :wet, noon))
  expect not is_allowed("ann", db => call(edit db, :wet, noon - 1s))
  expect not is_allowed_once_wet("ann", db => call(edit db, :dry, noon))
  expect not is_allowed_once_wet("ann", db => db.fairs.put("fair", fair_of("ann")))
}

test "a call keeps its currency" {
  expect is_allowed("ann", db => switch_to_euros(edit db))
  expect not is_allowed_once_wet("ann", db => switch_to_euros(edit db))
}

test "nothing joins the losing plan, leaves it or changes its cost" {
  var cheaper = booking("bo", :dry)
  cheaper.details.terms.cost = 1
  expect not is_allowed_once_wet("bo", db => put(edit db, "van", cheaper))
  expect not is_allowed_once_wet("bo", db => put(edit db, "van", booking("bo", :both)))
  expect not is_allowed_once_wet(
    "bo",
    db => put(edit db, each("new", "marquee"), booking("bo", :dry)),
  )
  expect not is_allowed_once_wet("bo", db => db.arrangements.remove(("fair", "van")))
  expect is_allowed_once_wet("bo", db => put(edit db, each("new", "marquee"), booking("bo", :both)))
}

test "nobody confirms an arrangement from the losing plan" {
  confirmed_van = booking("bo", :dry, :confirmed)
  expect is_allowed("bo", db => put(edit db, "van", confirmed_van))
  expect not is_allowed_once_wet(each("ann", "bo"), db => put(edit db, "van", confirmed_van))
  expect is_allowed_once_wet("bo", db => put(edit db, "marquee", booking("bo", :wet, :confirmed)))
}

test "nothing that the fair may need is canceled" {
  canceled_marquee = booking("bo", :wet, :canceled)
  expect not is_allowed("bo", db => put(edit db, "marquee", canceled_marquee))
  expect not is_allowed_once_wet("bo", db => put(edit db, "marquee", canceled_marquee))
  expect is_allowed_once_wet("bo", db => put(edit db, "van", booking("bo", :dry, :canceled)))
}

test "outside the losing plan, what's confirmed keeps its name and cost" {
  (called, need) = (each(none, some(Weather.wet)), each(Need.all))
  var before = open_fair(), edited = booking("bo", need, :confirmed)
  put(edit before, "van", edited)
  if called is some(weather) { call(edit before, weather, noon) }
  edited.details.contact = "555 0100"
  expect first_broken(before, "bo", 0, db => put(edit db, "van", edited)) is none

  has_lost = called == :wet and need == :dry
  if has_lost or each(false, true) {
    edited.details.title = "Generator"
  } else {
    edited.details.terms.cost = 10.01
  }

  expect (first_broken(before, "bo", 0, db => put(edit db, "van", edited)) is none) == has_lost
  edited.status = :held
  expect first_broken(before, "bo", 0, db => put(edit db, "van", edited)) is none
}

test "nothing stays confirmed in a new currency" {
  var before = open_fair()
  put(edit before, "van", booking("bo", :dry, :confirmed))
  expect first_broken(before, "ann", 0, db => switch_to_euros(edit db))
    == "nothing stays confirmed in a new currency"
}

test "after the call, new work from someone else is owed an email" {
  var before = open_fair()
  call(edit before, :wet, noon)
  put(edit before, "stage", booking("cy", :dry, :canceled))
  put(edit before, "hall", booking("cy", :wet, :confirmed))
  (id, need) = each(("van", Need.dry), ("new", :wet), ("stage", :dry), ("hall", :wet))
  expect first_broken(before, "ann", 0, db => put(edit db, id, booking("cy", need)))
    == "after the call, new work from someone else is owed an email"
  expect first_broken(before, "ann", 0, db => put(edit db, id, booking("ann", need))) is none
}

test "the organizer, and anyone who looks after an arrangement, is on the crew" {
  expect not is_allowed("ann", db => db.crew.remove(("fair", each("ann", "bo"))))
  expect not is_allowed("ann", db => db.fairs.put("fair", fair_of("di")))
  expect is_allowed("ann", db => db.fairs.put("fair", fair_of("bo")))
}

test "a fair is only deleted along with its crew, its link and its arrangements" {
  left = each("nothing", "crew", "link", "arrangement")
  is_deleted = is_allowed("ann", db => {
    db.fairs.remove("fair")
    for id in ["ann", "bo"] { db.crew.remove(("fair", id)) }
    db.arrangements.remove(("fair", "van"))
    if left != "crew" { db.crew.remove(("fair", "cy")) }
    if left != "link" { db.join_codes.remove("fair") }
    if left != "arrangement" { db.arrangements.remove(("fair", "marquee")) }
  })

  expect is_deleted == (left == "nothing")
}

test "a called fair isn't deleted while canceling could still save money" {
  way_out = each("none", "no call", "no cost", "too late", "canceled")
  var before = open_fair(), van = booking("bo", :dry, :confirmed)  // It's free until this moment.
  if way_out != "no call" { call(edit before, :wet, noon) }
  if way_out == "no cost" { van.details.terms.cost = 0 }
  if way_out == "too late" { van.details.terms.free_until = noon - 1us }
  if way_out == "canceled" { van.status = :canceled }
  put(edit before, "van", van)
  is_deleted = first_broken(before, "ann", 0, db => {
    _ = db.arrangements.remove_range(:under("fair"))
    _ = db.crew.remove_range(:under("fair"))
    db.join_codes.remove("fair")
    db.alarms.remove("fair")
    db.fairs.remove("fair")
  }) is none

  expect is_deleted == (way_out != "none")
}

test "nobody joins a fair that doesn't exist" {
  expect not is_allowed("di", db => db.crew.put(("other", "di"), Member { part: "Gates" }))
}

test "each fair has its own link to join" {
  expect is_allowed("ann", db => db.join_codes.put("fair", Private("fair", "new")))
  expect not is_allowed("ann", db => db.join_codes.put("fair", Private("other", "new")))
  expect not is_allowed("ann", db => db.join_codes.remove("fair"))
}

// An invariant refuses these too, which would hide the loss of the rule.
test "the rules themselves stop someone else's delete and an early cancellation" {
  expect first_broken(open_fair(), "bo", 0, db => db.fairs.remove("fair"))
    == "only its organizer changes a fair or makes its call"
  expect first_broken(
    open_fair(),
    "bo",
    0,
    db => put(edit db, "van", booking("bo", :dry, :canceled)),
  ) == "nothing that the fair may need is canceled"
}

fn canceled_van(cancellation: Cancellation?) -> Arrangement {
  Arrangement { ..booking("bo", :dry, :canceled), cancellation }
}

fn record_of(person_id: Str, at: Moment, charge: Amount) -> Cancellation? {
  Cancellation { charge, marked: Marking { person_id, at } }
}

test "a cancellation records who, when and the charge, and keeps who and when" {
  rule = "a cancellation records who, when and the charge, and keeps who and when"
  is_canceled = each(false, true)
  var before = open_fair()
  call(edit before, :wet, noon)
  if is_canceled { put(edit before, "van", booking("bo", :dry, :canceled)) }

  forged = canceled_van(each(none, record_of("cy", noon, 0), record_of("bo", noon - 1s, 0)))
  expect first_broken(before, "bo", 0, db => put(edit db, "van", forged)) == rule
  charged = canceled_van(record_of("bo", noon, 10))
  expect (first_broken(before, "bo", 0, db => put(edit db, "van", charged)) is none) == is_canceled
}

// The van, once its time has moved from noon to an hour later.
fn moved_van(status: Status = :held) -> Arrangement {
  var van = booking("bo", :dry, status)
  van.details.terms.free_until = noon + 1h
  van.moves = Moves { count: 1, free_until_at_call: noon }
  van
}

test "a losing time only moves if the one at the call is kept" {
  expect is_allowed_once_wet("bo", db => put(edit db, "van", moved_van()))
  moves: Moves? = each(none, some(Moves { count: 1, free_until_at_call: noon - 1s }))
  expect not is_allowed_once_wet("bo", db => put(edit db, "van", Arrangement {
    ..moved_van(),
    moves,
  }))
}

test "what's canceled keeps its last free time" {
  var before = open_fair()
  call(edit before, :wet, noon)
  put(edit before, "van", booking("bo", :dry, :canceled))
  expect first_broken(before, "bo", 0, db => put(edit db, "van", moved_van(:canceled)))
    == "what's canceled keeps its last free time"
}

test "a call sets the alarm for its reminders" {
  expect first_broken(open_fair(), "ann", 0, db => {
    call(edit db, :wet, noon)
    db.alarms.remove("fair")
  }) == "a call sets the alarm for its reminders"
}

test "an alarm records when it was set" {
  set_at: Moment? = each(none, some(noon - 1s), some(noon))
  expect is_allowed_once_wet("ann", db => db.alarms.put("fair", Alarm { at: none, set_at }))
    == (set_at == noon)
}

test "a reminder that's settled stays so, until its time moves" {
  var before = open_fair()
  before.settled_reminders.put(("fair", "van", "first"), "bo")
  expect first_broken(before, "ann", 0, db => db.settled_reminders.remove(("fair", "van", "first")))
    == "a reminder that's settled stays so, until its time moves"
}

test "each change of a losing time is counted, and starts its reminders afresh" {
  slip = each("none", "not counted", "no alarm", "still settled", "forgets another's")
  var before = open_fair(), van = moved_van()
  call(edit before, :wet, noon)
  put(edit before, "van", van)
  before.alarms.put("fair", Alarm { at: none })
  for id in ["van", "stage"] { before.settled_reminders.put(("fair", id, "first"), "bo") }

  van.details.terms.free_until = noon + 2h
  if slip != "not counted" { van.moves = Moves { count: 2, free_until_at_call: noon } }
  broken = first_broken(before, "bo", 0, db => {
    put(edit db, "van", van)
    if slip != "no alarm" { db.alarms.put("fair", Alarm.at_once(noon)) }
    if slip != "still settled" { db.settled_reminders.remove(("fair", "van", "first")) }
    if slip == "forgets another's" { db.settled_reminders.remove(("fair", "stage", "first")) }
  })

  expect (broken is none) == (slip == "none")
}
