// The people who run a fair, and the link that they join by.
import calls { Edit }
import unicode
import server/backend { Tx, User }
import server/private_rows { Private }
import ../share/values { Title }
import ./access
import ./account
import ./state { Member, State }

const max_crew = 100

pub data Person { key id: Text, name: Text, part: Title, is_organizer: Bool, is_me: Bool }

// Only the organizer gets `join_code`.
pub data Crew { people: List<Person>, join_code: Text? }

// What a link shows before it's accepted.
pub data Invitation { fair_name: Text, opens: Moment, organizer: Text, has_joined: Bool }

// The organizer comes first, and the rest are in order of their names.
pub fn people(db: State, viewer: access.Viewer) -> List<Person> {
  claim result.all_distinct(it => it.id)
  claim every it in result {
    db.crew.has((viewer.fair_id, it.id)) and it.is_me == (it.id == viewer.id)
  }

  claim every id: Text {
    if db.crew.has((viewer.fair_id, id)) {
      any it in result { it.id == id }
    }
  }

  everyone = access.crew(db, viewer).map(((id, member)) => Person {
    id,
    name: account.name_of(db, id),
    part: member.part,
    is_organizer: id == viewer.fair.organizer_id,
    is_me: id == viewer.id,
  })

  everyone.sorted_by(person => (not person.is_organizer, unicode.lower(person.name)))
}

export query list(user: User, db: State, fair_id: Text) -> Crew {
  claim if succeeds and result.join_code is not none {
    db.fairs.row(fair_id)?.organizer_id == user.id
  }

  viewer = access.viewer(db, user, fair_id)
  Crew { people: people(db, viewer), join_code: access.join_code(db, viewer) }
}

export mutation set_part(user: User, edit db: State, fair_id: Text, part: Edit<Title>) -> Title {
  viewer = access.viewer(db, user, fair_id)
  member = db.crew.get((fair_id, viewer.id)) else panic("a viewer is on the crew")
  new_part = part.over(member.part)
  db.crew.put((fair_id, viewer.id), Member { part: new_part })
  new_part
}

// ## Joining

export query invitation(user: User, db: State, fair_id: Text, code: Text) -> Invitation {
  claim succeeds == access.is_current_link(db, fair_id, code)

  fair = access.linked_fair(db, fair_id, code)
  Invitation {
    fair_name: fair.details.name,
    opens: fair.details.opens,
    organizer: account.name_of(db, fair.organizer_id),
    has_joined: db.crew.has((fair_id, user.id)),
  }
}

export mutation join(user: User, edit db: State, fair_id: Text, code: Text, part: Title) {
  spec has_room = (old db).crew.has((fair_id, user.id)) or (old db).crew.count_under(fair_id) < 100
  claim succeeds == (access.is_current_link(old db, fair_id, code) and has_room)
  claim if succeeds { db.crew.has((fair_id, user.id)) }

  _ = access.linked_fair(db, fair_id, code)
  if db.crew.has((fair_id, user.id)) { return }
  if db.crew.count_under(fair_id) >= max_crew {
    fail calls.invalid("This crew is full, with {max_crew} people.")
  }

  db.crew.insert((fair_id, user.id), Member { part })
}

export mutation replace_link(user: User, edit db: State, edit tx: Tx, fair_id: Text) {
  _ = access.organizer(db, user, fair_id, "replace the link")
  renew_join_code(edit db, edit tx, fair_id)
}

// Any earlier link stops working.
pub fn renew_join_code(edit db: State, edit tx: Tx, fair_id: Str) {
  db.join_codes.put(fair_id, Private(fair_id, tx.new_id()))
}
