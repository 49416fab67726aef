// Rows that no mutation could save, as a faulty upgrade or another release might leave them.
import system
import server/private_rows { Private }
import server/rules
import server/saved_state
import server/store
import ./scene { entry, march }
import ./state { Alarm, Arrangement, Fair, FairDetails, Member, Moves, WeatherCall }

with Fs, Disk, FileInfo, FileControl = system.FakeDisk.new()
with Env = system.FakeEnv.new()

// The same tables, with no rules.
type OtherRelease {
  fairs: store.Table<Text, Fair> = store.Table(),
  join_codes: store.Table<Text, Private<Text>> = store.Table(),
  crew: store.Table<(Text, Text), Member> = store.Table(),
  arrangements: store.Table<(Text, Text), Private<Arrangement>> = store.Table(),
  alarms: store.Table<Text, Alarm> = store.Table(),
  settled_reminders: store.Table<(Text, Text, Text), Text> = store.Table(),
}

OtherRelease is store.Tables

OtherRelease is saved_state.Stored {
  fn rules(_before: OtherRelease, _after: OtherRelease, edit _tx: saved_state.Tx) {}
}

const other_database = saved_state.Database<OtherRelease>.new()

table Flaw           | rule: Str {
  organizer_left     | "a fair's organizer is on its crew"
  owner_left         | "an arrangement belongs to its fair"
  row_of_other_fair  | "an arrangement belongs to its fair"
  stray_member       | "a crew's fair exists"
  no_code            | "each fair has its own link"
  stray_code         | "each fair has its own link"
  code_of_other_fair | "each fair has its own link"
  call_lost          | "a canceled arrangement is from the losing plan"
  call_reversed      | "a canceled arrangement is from the losing plan"
  winner_moved       | "a moved time is from the losing plan"
  stray_alarm        | "an alarm's or a reminder's fair exists"
  stray_reminder     | "an alarm's or a reminder's fair exists"
}

// Ann has called it wet, and Bo has canceled the van.
fn save_fair(flaw: Flaw?) {
  with saved_state.Store = other_database.open() {
    other_database.change(rules.no_caller(), (db, _) => {
      details = FairDetails { name: "Spring Fair", opens: march(6, 10) }
      var call: WeatherCall? = WeatherCall {
        weather: if flaw == :call_reversed { :dry } else { :wet },
        at: march(1, 8),
      }

      if flaw == :call_lost { call = none }
      db.fairs.put("fair", Fair { details, organizer_id: "ann", call })

      if flaw != :organizer_left { db.crew.put(("fair", "ann"), Member { part: "Everything" }) }
      if flaw != :owner_left { db.crew.put(("fair", "bo"), Member { part: "Food" }) }
      if flaw == :stray_member { db.crew.put(("other", "bo"), Member { part: "Food" }) }

      if flaw != :no_code { db.join_codes.put("fair", Private("fair", "secret")) }
      if flaw == :stray_code { db.join_codes.put("other", Private("other", "secret")) }
      if flaw == :code_of_other_fair { db.join_codes.put("fair", Private("other", "secret")) }

      if flaw == :stray_alarm { db.alarms.put("other", Alarm { at: none }) }
      if flaw == :stray_reminder { db.settled_reminders.put(("other", "van", "first"), "bo") }

      if flaw == :winner_moved {
        moves = Moves { count: 1, free_until_at_call: march(2, 12) }
        tent = Arrangement { details: entry("bo", "Tent", :wet, 600, march(3, 12)), moves }
        db.arrangements.put(("fair", "tent"), Private("fair", tent))
      }

      van = Arrangement { details: entry("bo", "Van", :dry, 150, march(3, 12)), status: :canceled }
      db.arrangements.put(
        ("fair", "van"),
        Private(if flaw == :row_of_other_fair { "other" } else { "fair" }, van),
      )
    })
  }
}

// Returns how many arrangements the store has.
fn open_store() -> Int {
  with saved_state.Store = state.database.open(state.store_options) {
    return state.database.state().arrangements.size()
  }
}

test "the store opens on sound rows that another release saved" {
  save_fair(none)
  expect open_store() == 1
}

test "the store doesn't open on rows that break an invariant, and names it" {
  flaw = each(Flaw.all)
  save_fair(flaw)
  var log = system.FakeLog.new()
  with Log = edit log { expect open_store() fails _ }
  expect log.lines.any(line => line.contains("its invariant \"{flaw.rule}"))
}
