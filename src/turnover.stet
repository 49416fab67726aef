// People leaving a crew, and the organizer handing over. No arrangement is left without someone to
// cancel it, and no fair without someone to make its call.
import calls
import server/backend { Tx, User }
import ./access
import ./crew
import ./fairs
import ./invariants
import ./state { State }

export mutation leave(user: User, edit db: State, fair_id: Text) {
  if access.viewer(db, user, fair_id).is_organizer() { fail organizer_has_to_stay() }
  if db.looks_after_any(fair_id, user.id) {
    fail calls.invalid(
      "You still look after some arrangements. Ask the organizer to give them to someone else."
    )
  }

  db.crew.remove((fair_id, user.id))
}

// The organizer takes over their arrangements. The link is replaced, or they could walk back in.
export mutation remove(user: User, edit db: State, edit tx: Tx, fair_id: Text, person_id: Text) {
  viewer = access.organizer(db, user, fair_id, "take someone off the crew")
  if person_id == viewer.id { fail organizer_has_to_stay() }
  access.check_is_on_crew(db, viewer, person_id)

  access.take_over(edit db.arrangements, viewer, person_id)
  db.crew.remove((fair_id, person_id))
  crew.renew_join_code(edit db, edit tx, fair_id)

  // The proof of `State.invariants` needs these steps.
  prove not db.looks_after_any(fair_id, person_id)
  prove db.crew.has((fair_id, viewer.id))
  prove if invariants.is_valid(old db) { invariants.is_valid(db) }
}

export mutation hand_over(user: User, edit db: State, edit tx: Tx, fair_id: Text, person_id: Text) {
  viewer = access.organizer(db, user, fair_id, "choose a new organizer")
  access.check_is_on_crew(db, viewer, person_id)
  if tx.members.get(person_id)?.disabled != false {
    fail calls.invalid("That person's account has been disabled, so they couldn't make the call.")
  }

  fairs.check_has_room(db, person_id)
  db.fairs.put(fair_id, state.Fair { ..viewer.fair, organizer_id: person_id })
}

fn organizer_has_to_stay() -> calls.CallError {
  calls.invalid("Make someone else the organizer before you leave.")
}
