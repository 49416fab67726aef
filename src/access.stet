// Who may see and do what. Queries and mutations get their rows from these functions, and don't
// test the user themselves.
import server/backend { User }
import ./state { Fair, State }

// The user's fairs, each with its id.
pub fn fairs_of(db: State, user: User) -> List<(Text, Fair)> {
  db.fairs.all().to_list().filter(((_, fair)) => fair.organizer_id == user.id)
}
