// Fairs that were called before there were charges or reminders.
import test_tabs { css }
import server/members
import server/private_rows { Private }
import server/rules
import server/saved_state
import server/scenarios { checkpoint, start }
import server/store
import ./account { signed_in }
import ./inbox { reminders_all_week }
import ./ledger_page { totals }
import ./main { play_after }
import ./scene { correct, entry, march, run_until, wait_until }
import ./state { ArrangementDetails, Fair, FairDetails, Member, Status, WeatherCall }

with scenarios, test_tabs

data EarlierArrangement { details: ArrangementDetails, status: Status = :held }
data EarlierAlarm { at: Moment? }

type EarlierRelease {
  fairs: store.Table<Text, Fair> = store.Table(),
  join_codes: store.Table<Text, Private<Text>> = store.Table(),
  crew: store.Table<(Text, Text), Member> = store.Table(),
  arrangements: store.Table<(Text, Text), Private<EarlierArrangement>> = store.Table(),
  alarms: store.Table<Text, EarlierAlarm> = store.Table(),
}

EarlierRelease is store.Tables

EarlierRelease is saved_state.Stored {
  keeps_members = true
  fn rules(_before: EarlierRelease, _after: EarlierRelease, edit _tx: saved_state.Tx) {}
}

const earlier = saved_state.Database<EarlierRelease>.new()
const id = "spring"

// Ann has called it wet, and the van and the stage have this status.
fn save_fair(called_at: Moment, status: Status, alarm: EarlierAlarm? = none) {
  {
    with saved_state.Store = earlier.open(saved_state.Options { members: members.Options {} }) {
      password = members.hash_password("a-password", earlier)
      earlier.change(rules.no_caller(), (db, tx) => {
        var crew = List<Text>()
        for name in ["Ann", "Bo", "Cy"] {
          person_id = members.add_account(edit tx, "{name}@example.com", password, earlier).id
          db.crew.put((id, person_id), Member { part: "Stalls" })
          crew.push(person_id)
        }

        details = FairDetails { name: "Spring Fair", opens: march(6, 10), loss_limit: 700 }
        call = WeatherCall { weather: :wet, at: called_at }
        db.fairs.put(id, Fair { details, organizer_id: crew[0], call })
        db.join_codes.put(id, Private(id, "secret"))
        if alarm is some(saved) { db.alarms.put(id, saved) }
        van = entry(crew[1], "Ice cream van", :dry, 150, march(3, 12))
        stage = entry(crew[2], "Outdoor stage", :dry, 900, march(4, 12))
        for it in [van, stage] {
          db.arrangements.put((id, it.title), Private(id, EarlierArrangement {
            details: it,
            status,
          }))
        }
      })
    }
  } catch e {
    panic("{e}")
  }
}

test "what was already canceled has no name or time, is charged by the bill, and can be corrected" {
  play_after(
    () => save_fair(march(4, 11), :canceled),
    () => {
      wait_until(march(5, 9))
      start([])
      (ann, bo, cy) = (signed_in("Ann"), signed_in("Bo"), signed_in("Cy"))
      (bos, cys) = (bo.open_tab("/fairs/{id}/list"), cy.open_tab("/fairs/{id}/list"))
      record = css("#to-cancel .record, #to-cancel .status")
      expect bos.texts(record) == ["Charge: $150", "Canceled"]
      expect cys.texts(record) == ["Charge: $0", "Canceled"]
      bos.click("Undo Ice cream van")
      expect bos.texts(css("dialog .record")) == ["Charge: $150"]
      bos.click("Keep it canceled")
      outlook = ann.open_tab("/fairs/{id}")
      expect totals(outlook) == ["$900", "$0", "$150"]

      correct(bo, id, "Ice cream van", 100)
      correct(cy, id, "Outdoor stage", 25)
      expect totals(outlook) == ["$925", "$0", "$125"] and outlook.texts(css(".sum dd")) == ["$150"]
      expect bos.texts(record) == ["Charge: $100", "Canceled"]
      expect cys.texts(record) == ["Charge: $25", "Canceled"]
    },
  )
}

test "a fair that was already called gets its reminders, including one that's overdue, once each" {
  // The last two are what a clock that was ahead could leave behind.
  alarm: EarlierAlarm? =
    each(none, some(EarlierAlarm { at: none }), some(EarlierAlarm { at: march(9, 9) }))
  play_after(
    () => save_fair(march(1, 9), :held, alarm: alarm),
    () => {
      since = checkpoint()
      wait_until(march(3, 14))
      start([])
      run_until(march(3, 15))
      start([])
      expect reminders_all_week(since) == [
        "Wed 14:00 Cy: Outdoor stage",
        "Thu 10:00 Ann: Outdoor stage",
        "Thu 10:00 Cy: Outdoor stage",
      ]
    },
  )
}
