// Starting a fair, and finding one's own.
import server/backend { Tx, User }
import ./access
import ./state { State }

pub type Details = state.FairDetails

pub data Fair { key id: Text, details: Details }

// The soonest comes first.
export query mine(user: User, db: State) -> List<Fair> {
  fairs = access.fairs_of(db, user).map(((id, fair)) => Fair { id, details: fair.details })
  fairs.sorted_by(fair => fair.details.opens)
}

export mutation start(user: User, edit db: State, edit tx: Tx, details: Details) -> Text {
  id = tx.new_id()
  db.fairs.insert(id, state.Fair { details, organizer_id: user.id })
  id
}
