// Proves that asking about a fair tells an outsider nothing, not even whether it exists. Nothing
// calls this code.
import calls { CallError }
import server/backend { Now, User }
import ./access
import ./arrangements
import ./crew
import ./fairs
import ./ledger
import ./lists
import ./outlook
import ./state { State }

// Every query that takes a fair's id, but for crew.invitation, which needs the link. Add a case for
// each new one.
pub type Query = fair | crew | arrangements | outlook | lists | ledger

type Outcome = answered | refused(CallError) | failed

fn outcome(query: Query, user: User, db: State, now: Now, fair_id: Text) -> Outcome {
  {
    match query {
      :fair => _ = fairs.one(user, db, fair_id)
      :crew => _ = crew.list(user, db, fair_id)
      :arrangements => _ = arrangements.list(user, db, now, fair_id)
      :outlook => _ = outlook.of(user, db, now, fair_id)
      :lists => _ = lists.all(user, db, now, fair_id)
      :ledger => _ = ledger.of(user, db, now, fair_id)
    }
  } catch failure {
    return if failure is CallError(why) { :refused(why) } else { :failed }
  }

  :answered
}

// The refusal is a constant, so it can't depend on anything that's saved.
pub fn only_the_crew_is_answered(
  query: Query,
  user: User,
  db: State,
  now: Now,
  fair_id: Text,
) -> Bool fails nothing {
  claim result

  found = outcome(query, user, db, now, fair_id)
  if db.fairs.has(fair_id) and db.crew.has((fair_id, user.id)) {
    found is :answered
  } else {
    found == :refused(calls.not_found(access.no_such_fair))
  }
}
