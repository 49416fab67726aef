// Which reminders to cancel are ready, and for whom. Only those that are settled are saved, so who
// gets the rest, and whether they're needed, always go by the rows as they are now.
import ./access { Viewer }
import ./arrangements { Arrangement, Listed, Moves }
import ./state { Alarm, Fair, State }

// `notice` is how long before the last free time it's due. The names are saved in keys.
pub table Kind      | notice: Duration {
  first             | 24h
  last              | 2h
  last_to_organizer | 2h
}

// `id` and `moves` are its arrangement's.
pub data Reminder { id: Text, moves: Moves?, kind: Kind, person_id: Text }

// It's none if the arrangement gets no such reminder.
fn due_time(fair: Fair, item: Arrangement, kind: Kind, now: Moment) -> Moment? {
  terms = item.details.terms
  (call, due) = (try fair.call, terms.free_until - kind.notice)

  // The call's email stands in for those that fell due before it, but it didn't give a new time.
  // A call that seems to be in the future may have been timed by a wrong clock, so it skips
  // nothing.
  is_skipped = due < call.at and call.at <= now and item.moves is none
  if fair.has_lost(terms.need) and terms.cost > 0 and not is_skipped { due } else { none }
}

// Call this in the change that moves an arrangement's time.
pub fn start_afresh(edit db: State, fair_id: Str, id: Str, now: Moment) {
  _ = db.settled_reminders.remove_range(:under((fair_id, id)))
  db.alarms.put(fair_id, Alarm.at_once(now))
}

// Call this as a cancellation is undone. What fell due since the tick has usually been settled by
// then, but not if it was waiting to share an email that's held up.
pub fn drop_missed(edit db: State, viewer: Viewer, item: Arrangement, now: Moment) {
  for kind in Kind.all {
    due = due_time(viewer.fair, item, kind, now) else continue
    is_from_before_tick = item.cancellation?.marked is some(marked) and due < marked.at
    if is_ready(db, viewer, item, kind, now) and not is_from_before_tick {
      db.settled_reminders.put(
        (viewer.fair_id, item.id, kind.name),
        recipient(viewer.fair, item, kind),
      )
    }
  }
}

pub fn next_due_time(db: State, viewer: Viewer, now: Moment) -> Moment? {
  access.arrangements(db, viewer)
    .map(((id, saved)) => arrangements.shown(id, saved))
    .flat_map(item => Kind.all.filter_map(kind => due_time(viewer.fair, item, kind, now)))
    .filter(due => due > now)
    .min()
}

// All of the fair's reminders that are due, aren't settled, and aren't too late. Some may not be
// needed.
pub fn ready(db: State, viewer: Viewer, now: Moment) -> List<Reminder> {
  arrangements.listed(db, viewer, now).flat_map(row => {
    Kind.all.filter(kind => is_ready(db, viewer, row.item, kind, now)).map(kind => Reminder {
      id: row.item.id,
      moves: row.item.moves,
      kind,
      person_id: recipient(viewer.fair, row.item, kind),
    })
  })
}

// What the viewer is to be reminded of now, with the soonest first.
pub fn to_name(db: State, viewer: Viewer, now: Moment) -> List<Listed> {
  // Nobody is reminded of what's canceled or is no longer free to cancel, or of anything twice.
  claim result.all_distinct(row => row.item.id)
  claim every row in result {
    row.item.is_saved(db, viewer.fair_id)
      and row.item.status != :canceled
      and now <= row.item.details.terms.free_until
  }

  claim every item: Arrangement {
    (item.is_saved(db, viewer.fair_id) and is_owed(db, viewer, item, now))
      == any row in result { row.item == item }
  }

  arrangements.listed(db, viewer, now).filter(row => should_name(db, viewer, row.item, now))
}

fn should_name(db: State, viewer: Viewer, item: Arrangement, now: Moment) -> Bool {
  claim result == is_owed(db, viewer, item, now)

  // They may have had the last one in their other role, while this one was held up.
  has_had_last = settled_for(db, viewer, item, :last) == viewer.id
    or settled_for(db, viewer, item, :last_to_organizer) == viewer.id
  item.status != :canceled and not has_had_last and Kind.all.any(kind => {
    is_ready(db, viewer, item, kind, now) and recipient(viewer.fair, item, kind) == viewer.id
  })
}

fn is_ready(db: State, viewer: Viewer, item: Arrangement, kind: Kind, now: Moment) -> Bool {
  due = due_time(viewer.fair, item, kind, now) else return false
  due <= now and item.details.terms.is_free_at(now) and settled_for(db, viewer, item, kind) is none
}

fn recipient(fair: Fair, item: Arrangement, kind: Kind) -> Text {
  if kind is :last_to_organizer { fair.organizer_id } else { item.details.owner_id }
}

fn settled_for(db: State, viewer: Viewer, item: Arrangement, kind: Kind) -> Text? {
  db.settled_reminders.get((viewer.fair_id, item.id, kind.name))
}

// Who is reminded of what, as NOTES.md has it under "Reminders". It's written without the code's
// times or its choice of people.
spec fn is_owed(db: State, viewer: Viewer, item: Arrangement, now: Moment) -> Bool {
  call = viewer.fair.call else return false
  (terms, is_owner) = (item.details.terms, viewer.id == item.details.owner_id)
  first = settled_for(db, viewer, item, :first)
  owners = settled_for(db, viewer, item, :last)
  organizers = settled_for(db, viewer, item, :last_to_organizer)
  skips_none = item.moves is not none or now < call.at
  gets_first = terms.free_until - 24h <= now
    and (skips_none or call.at <= terms.free_until - 24h)
    and is_owner
    and first is none
  gets_last = terms.free_until - 2h <= now
    and (skips_none or call.at <= terms.free_until - 2h)
    and ((is_owner and owners is none)
      or (viewer.id == viewer.fair.organizer_id and organizers is none))
  viewer.fair.has_lost(terms.need)
    and terms.cost > 0
    and item.status != :canceled
    and now <= terms.free_until
    and (gets_first or gets_last)
    and owners != viewer.id
    and organizers != viewer.id
}
