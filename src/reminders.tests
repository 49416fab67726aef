// Who is reminded of what, and when.
import server/scenarios { Checkpoint, checkpoint, kill, start, wait }
import ./account { signed_in }
import ./ledger
import ./main { play }
import ./people
import ./scene {
  Scene, arrange, calling, correct, give, march, own_id, spring_fair, tick, run_until,
}

with scenarios

// Each "Cancel soon", as in "Wed 10:00 Ann: Marquee, Van". Its time is rounded down to five
// minutes.
pub fn reminders_since(since: Checkpoint) -> List<Text> {
  var found = List<(Int, Text)>()
  for name in ["Ann", "Bo", "Cy"] {
    for mail in since.outgoing_calls("MAIL {name}@example.com") {
      if mail.header("Subject") != "Cancel soon" { continue }
      minutes = (since.at + (mail.at - since.since) - march(1, 0).ms()) / 300_000 * 5
      day = ["Mon", "Tue", "Wed", "Thu", "Fri", "Sat", "Sun"][minutes / 1440]
      time = "{(minutes / 60 % 24).zero_pad(2)}:{(minutes % 60).zero_pad(2)}"
      titles = mail.body.lines().filter_map(line => Text((try line.strip_prefix("- ")).cut(',').0))
      found.push((minutes, "{day} {time} {name}: {titles.join(", ")}"))
    }
  }

  found.sorted().map(((_, summary)) => summary)
}

pub fn reminders_all_week(since: Checkpoint) -> List<Text> {
  run_until(march(7, 12))
  reminders_since(since)
}

test "its owner is reminded a day before, and with the organizer two hours before, once each" {
  play(() => {
    Scene { id, ann, cy, .. } = spring_fair()
    since = checkpoint()
    ann.send(calling(id, :wet, 0))
    run_until(march(2, 13))
    kill()
    start([])
    run_until(march(3, 15))
    tick(cy, id, "Outdoor stage", :canceled)
    expect reminders_all_week(since) == [
      "Tue 12:00 Bo: Ice cream van",
      "Wed 10:00 Ann: Ice cream van",
      "Wed 10:00 Bo: Ice cream van",
      "Wed 12:00 Cy: Outdoor stage",
    ]
  })
}

test "there are no reminders without a call, or if they all fell due before it" {
  play(() => {
    Scene { id, ann, bo, cy } = spring_fair()
    since = checkpoint()
    if each(false, true) {
      run_until(march(4, 11))
      ann.send(calling(id, :wet, 150))
      wait(30m)
      tick(cy, id, "Outdoor stage", :canceled)
      tick(bo, id, "Ice cream van", :canceled)
      correct(bo, id, "Ice cream van", 37.50)
    }

    expect reminders_all_week(since).is_empty()
  })
}

test "reminders follow their arrangements, share an email, and leave out what costs nothing" {
  play(() => {
    Scene { id, ann, bo, cy } = spring_fair()
    since = checkpoint()
    arrange(cy, id, "Lighting", :dry, 200, march(4, 12))
    arrange(cy, id, "Bunting", :dry, 0, march(4, 12))
    run_until(march(3, 13))
    ann.send(calling(id, :wet, 150))
    give(ann, id, "Lighting", ann)
    give(ann, id, "Outdoor stage", bo)
    expect reminders_all_week(since)
      == ["Thu 10:00 Ann: Outdoor stage, Lighting", "Thu 10:00 Bo: Outdoor stage"]
  })
}

test "reminders that a stopped server held up go together once it's back, unless that's too late" {
  play(() => {
    Scene { id, ann, .. } = spring_fair()
    (since, hour) = (checkpoint(), each(16, 18))
    ann.send(calling(id, :dry, 0))
    run_until(march(1, 16))
    kill()
    run_until(march(2, hour))
    start([])
    wait(30m)
    if hour == 16 {
      expect reminders_since(since) == ["Tue 16:00 Ann: Marquee", "Tue 16:00 Bo: Marquee"]
    } else {
      expect reminders_since(since).is_empty()
      expect ann.send(Server.ledger.of(id)).map(it => (it.saved, it.still_to_save, it.lost))
        == (0, 29_050, 60_000)
    }
  })
}

test "a reminder that wasn't needed in its turn doesn't come back, but the next one goes" {
  play(() => {
    Scene { id, ann, bo, cy } = spring_fair()
    (since, bo_id) = (checkpoint(), own_id(bo, id))
    ann.send(calling(id, :wet, 0))
    tick(cy, id, "Outdoor stage", :canceled)
    signed_in("admin").send(Server.people.set_disabled(bo_id, true))
    run_until(march(3, 11))
    signed_in("admin").send(Server.people.set_disabled(bo_id, false))
    run_until(march(3, 13))
    tick(cy, id, "Outdoor stage", :held)
    expect reminders_all_week(since) == [
      "Wed 10:00 Ann: Ice cream van",
      "Thu 10:00 Ann: Outdoor stage",
      "Thu 10:00 Cy: Outdoor stage",
    ]
  })
}

test "a reminder that falls due at the very moment of the call isn't skipped" {
  terms = Terms { need: :dry, cost: 150, free_until: march(3, 12) }
  details = state.FairDetails { name: "Spring Fair", opens: march(6, 10) }
  late = each(0us, 1us)
  call = state.WeatherCall { weather: :wet, at: march(2, 12) + late }
  expect (due_time(Fair { details, organizer_id: "ann", call }, terms, :first) is none)
    == (late > 0us)
}
