// These tests break each rule in `State.rules` on purpose. The mutations never do, so nothing else
// would notice if a rule were weakened or removed. The same works for a rule that you add.

const noon = Moment.from_seconds(1_803_902_400)

fn fair_of(organizer_id: Str) -> Fair {
  Fair { details: FairDetails { name: "Spring Fair", opens: noon }, organizer_id }
}

// Returns whether the rules let `user_id` make this edit, starting from a State in which Ann has
// a fair, with Bo and Cy on its crew.
fn is_allowed(user_id: Str, role: Int = 0, make_edit: fn(edit State)) -> Bool {
  var before = State {}
  before.fairs.insert("fair", fair_of("ann"))
  for id in ["ann", "bo", "cy"] { before.crew.insert(("fair", id), Member { part: "Stalls" }) }
  var after = copy before, tx = saved_state.fake_tx(user_id, Moment.epoch(), role)
  make_edit(edit after)
  saved_state.run_rules(before, after, edit tx)
  tx.broken_rule is none  // It's an Error, whose text() is the rule's message, or else its name.
}

test "only staff can set someone else's name" {
  expect is_allowed("ann", current => current.names.put("ann", "Ann"))
  expect not is_allowed("bo", current => current.names.put("ann", "Ann"))
  expect is_allowed("bo", Role.staff.rank(), current => current.names.put("ann", "Ann"))
}

test "only its organizer changes a fair" {
  expect is_allowed("bo", db => db.fairs.put("other", fair_of("bo")))
  expect not is_allowed("bo", db => db.fairs.put("other", fair_of("ann")))
  expect not is_allowed("bo", db => db.fairs.put("fair", fair_of("bo")))
  expect not is_allowed("bo", db => db.fairs.remove("fair"))
  expect not is_allowed("bo", db => db.join_codes.put("fair", Private("fair", "known")))
}

test "people join by themselves, and only the organizer takes someone else off the crew" {
  expect is_allowed("di", db => db.crew.put(("fair", "di"), Member { part: "Gates" }))
  expect not is_allowed("ann", db => db.crew.put(("fair", "di"), Member { part: "Gates" }))
  expect is_allowed(each("ann", "cy"), db => db.crew.remove(("fair", "cy")))
  expect not is_allowed("bo", db => db.crew.remove(("fair", "cy")))
}
