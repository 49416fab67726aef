// Who is reminded of what, and when.
import server/scenarios { checkpoint, kill, start, wait }
import ./inbox { reminders_all_week, reminders_since }
import ./ledger
import ./main { play }
import ./scene {
  Scene, arrange, calling, correct, disable_account, enable_account, give, march, move, own_id,
  restart, revise, run_until, spring_fair, tick, wet_fair,
}

with scenarios

test "its owner is reminded a day before, and with the organizer two hours before, once each" {
  play(() => {
    since = checkpoint()
    Scene { id, cy, .. } = wet_fair()
    run_until(march(2, 13))
    restart()
    run_until(march(3, 15))
    tick(cy, id, "Outdoor stage", :canceled)
    expect reminders_all_week(since) == [
      "Tue 12:00 Bo: Ice cream van",
      "Wed 10:00 Ann: Ice cream van",
      "Wed 10:00 Bo: Ice cream van",
      "Wed 12:00 Cy: Outdoor stage",
    ]
  })
}

test "a dry call has the wet plan's reminders, and no others" {
  play(() => {
    Scene { id, ann, .. } = spring_fair()
    since = checkpoint()
    ann.send(calling(id, :dry, 0))
    expect reminders_all_week(since) == [
      "Mon 17:00 Bo: Marquee",
      "Tue 15:00 Ann: Marquee",
      "Tue 15:00 Bo: Marquee",
      "Wed 12:00 Cy: Village hall",
      "Thu 10:00 Ann: Village hall",
      "Thu 10:00 Cy: Village hall",
      "Thu 18:00 Bo: Soup urns",
      "Fri 16:00 Ann: Soup urns",
      "Fri 16:00 Bo: Soup urns",
    ]
  })
}

test "there are no reminders without a call, or if they all fell due before it" {
  play(() => {
    Scene { id, ann, bo, cy } = spring_fair()
    since = checkpoint()
    if each(false, true) {
      run_until(march(4, 11))
      ann.send(calling(id, :wet, 150))
      wait(30m)
      tick(cy, id, "Outdoor stage", :canceled)
      tick(bo, id, "Ice cream van", :canceled)
      correct(bo, id, "Ice cream van", 37.50)
    }

    expect reminders_all_week(since).is_empty()
  })
}

test "reminders follow their arrangements, share an email, and leave out what costs nothing" {
  play(() => {
    Scene { id, ann, bo, cy } = spring_fair()
    since = checkpoint()
    arrange(cy, id, "Lighting", :dry, 200, march(4, 12))
    arrange(cy, id, "Bunting", :dry, 0, march(4, 12))
    run_until(march(3, 13))
    ann.send(calling(id, :wet, 150))
    give(ann, id, "Lighting", ann)
    give(ann, id, "Outdoor stage", bo)
    expect reminders_all_week(since)
      == ["Thu 10:00 Ann: Outdoor stage, Lighting", "Thu 10:00 Bo: Outdoor stage"]
  })
}

test "reminders that a stopped server held up go together once it's back, unless that's too late" {
  play(() => {
    Scene { id, ann, .. } = spring_fair()
    (since, hour) = (checkpoint(), each(16, 18))
    ann.send(calling(id, :dry, 0))
    run_until(march(1, 16))
    kill()
    run_until(march(2, hour))
    start([])
    wait(30m)
    if hour == 16 {
      expect reminders_since(since) == ["Tue 16:00 Ann: Marquee", "Tue 16:00 Bo: Marquee"]
    } else {
      expect reminders_since(since).is_empty()
      expect ann.send(Server.ledger.of(id)).map(it => (it.saved, it.still_to_save, it.lost))
        == (0, 29_050, 60_000)
    }
  })
}

test "a reminder that wasn't needed in its turn doesn't come back, but the next one goes" {
  play(() => {
    since = checkpoint()
    Scene { id, bo, cy, .. } = wet_fair()
    bo_id = own_id(bo, id)
    tick(cy, id, "Outdoor stage", :canceled)
    disable_account(bo_id)
    run_until(march(3, 11))
    enable_account(bo_id)
    run_until(march(3, 13))
    tick(cy, id, "Outdoor stage", :held)
    expect reminders_all_week(since) == [
      "Wed 10:00 Ann: Ice cream van",
      "Thu 10:00 Ann: Outdoor stage",
      "Thu 10:00 Cy: Outdoor stage",
    ]
  })
}

test "a reminder that falls due at the very moment of the call isn't skipped" {
  van = Arrangement {
    id: "van",
    details: scene.entry("bo", "Van", :dry, 150, march(3, 12)),
    status: :held,
  }

  details = state.FairDetails { name: "Spring Fair", opens: march(6, 10) }
  late = each(0us, 1us)
  call = state.WeatherCall { weather: :wet, at: march(2, 12) + late }
  expect (due_time(Fair { details, organizer_id: "ann", call }, van, :first, march(2, 13)) is none)
    == (late > 0us)
}

// ## After a change of time

test "a new time is reminded of afresh, even if the old one's have gone and the server restarts" {
  play(() => {
    Scene { id, bo, .. } = wet_fair()
    run_until(march(3, 15))
    since = checkpoint()
    move(bo, id, "Ice cream van", march(5, 12))
    if each(false, true) { run_until(march(3, 16)) }
    restart()
    expect reminders_all_week(since) == [
      "Thu 10:00 Ann: Outdoor stage",
      "Thu 10:00 Cy: Outdoor stage",
      "Thu 12:00 Bo: Ice cream van",
      "Fri 10:00 Ann: Ice cream van",
      "Fri 10:00 Bo: Ice cream van",
    ]
  })
}

test "only the latest time is reminded of, and moving it sends no other email" {
  play(() => {
    Scene { id, ann, .. } = wet_fair()
    run_until(march(1, 10))
    since = checkpoint()
    move(ann, id, "Outdoor stage", march(5, 18))
    move(ann, id, "Outdoor stage", march(2, 18))
    run_until(march(1, 17))
    expect since.outgoing_calls("MAIL").is_empty()
    run_until(march(2, 18))
    expect ann.send(Server.ledger.of(id)).map(it => (it.saved, it.still_to_save, it.lost))
      == (0, 15_000, 90_000)
    expect reminders_all_week(since).filter(it => it.contains("stage")) == [
      "Mon 18:00 Cy: Outdoor stage",
      "Tue 16:00 Ann: Outdoor stage",
      "Tue 16:00 Cy: Outdoor stage",
    ]
  })
}

test "one that's already due for a new time goes at once, and a new name sends no more" {
  play(() => {
    Scene { id, cy, .. } = wet_fair()
    run_until(march(3, 11))
    before = checkpoint()
    run_until(march(3, 20))
    since = checkpoint()
    move(cy, id, "Outdoor stage", march(4, 15))
    wait(1m)
    [mail] = since.outgoing_calls("MAIL") else panic("there's one email")
    expect mail.contains("Free to cancel until Thu, Mar 4, 10:00 AM EST")
    revise(cy, id, "Outdoor stage", details => { details.title = "Main stage" })
    run_until(march(4, 14))
    revise(cy, id, "Main stage", details => { details.title = "Big stage" })
    expect reminders_all_week(before) == [
      "Wed 12:00 Cy: Outdoor stage",
      "Wed 20:00 Cy: Outdoor stage",
      "Thu 13:00 Ann: Main stage",
      "Thu 13:00 Cy: Main stage",
    ]
  })
}

test "a new time is reminded of even after the fair's last reminder" {
  play(() => {
    Scene { id, cy, .. } = wet_fair()
    run_until(march(5, 9))
    since = checkpoint()
    move(cy, id, "Outdoor stage", march(5, 17))
    expect reminders_all_week(since) == [
      "Fri 09:00 Cy: Outdoor stage",
      "Fri 15:00 Ann: Outdoor stage",
      "Fri 15:00 Cy: Outdoor stage",
    ]
  })
}

test "a new time's reminders aren't skipped for being due before the call, only for being too late" {
  play(() => {
    Scene { id, ann, .. } = wet_fair()
    (since, hour) = (checkpoint(), each(8, 10))
    move(ann, id, "Outdoor stage", march(1, hour))
    run_until(march(1, 12))
    expected: List<Text> = if hour == 8 {
      []
    } else {
      ["Mon 09:00 Ann: Outdoor stage", "Mon 09:00 Cy: Outdoor stage"]
    }

    expect reminders_since(since) == expected
  })
}
