// Reminders, when the server's clock is wrong for a while.
import sim
import server/scenarios { PeerResponse, checkpoint, kill, move_clock, set_peer, start, wait }
import ./fairs
import ./inbox { reminders_all_week, reminders_since }
import ./main { play }
import ./scene {
  Scene, arrange, calling, march, move, restart, run_until, spring_fair, wait_until, wet_fair,
}

with scenarios

const usual_reminders: List<Text> = [
  "Tue 12:00 Bo: Ice cream van",
  "Wed 10:00 Ann: Ice cream van",
  "Wed 10:00 Bo: Ice cream van",
  "Wed 12:00 Cy: Outdoor stage",
  "Thu 10:00 Ann: Outdoor stage",
  "Thu 10:00 Cy: Outdoor stage",
]

test "ten seconds of a clock that's a week ahead lose no reminder, with or without a restart" {
  play(() => {
    _ = wet_fair()
    (since, restarted) = (checkpoint(), each("never", "during", "after"))
    wait(1m)
    move_clock(168h)
    wait(5s)
    if restarted == "during" { restart() }
    wait(5s)
    move_clock(-168h)
    if restarted == "after" { restart() }
    expect reminders_all_week(since) == usual_reminders
  })
}

test "a reminder that went while the clock was ahead isn't sent again, and the rest go as usual" {
  play(() => {
    _ = wet_fair()
    since = checkpoint()
    wait(1m)
    move_clock(52h)
    wait(10s)
    move_clock(-52h)
    expect reminders_all_week(since)
      == ["Mon 09:00 Cy: Outdoor stage"]
        + usual_reminders.filter(it => not it.starts_with("Wed 12"))
  })
}

test "once the clock is right, a reminder that's overdue goes, unless it's too late" {
  play(() => {
    _ = wet_fair()
    since = checkpoint()
    wait(1m)
    move_clock(168h)
    wait_until(march(10, 13))
    move_clock(-168h)
    wait(5m)
    expect reminders_all_week(since) == [
      "Wed 13:00 Cy: Outdoor stage",
      "Thu 10:00 Ann: Outdoor stage",
      "Thu 10:00 Cy: Outdoor stage",
    ]
  })
}

test "an email that the relay held up while the clock was ahead doesn't hold up the real ones" {
  play(() => {
    _ = wet_fair()
    wait(1m)
    set_peer("smtp", each(PeerResponse.stall, PeerResponse.status(450)))
    move_clock(52h)
    wait(10s)
    kill()
    move_clock(-52h)
    set_peer("smtp", :ok)
    since = checkpoint()
    start([])
    expect reminders_all_week(since) == usual_reminders
  })
}

test "what a late call skipped stays skipped through a clock that's briefly a week out" {
  play(() => {
    Scene { id, ann, .. } = spring_fair()
    wait_until(march(4, 11))
    (since, by) = (checkpoint(), each(168h, -168h))
    ann.send(calling(id, :wet, 150))
    move_clock(by)
    wait(30s)
    move_clock(0s - by)
    expect reminders_all_week(since).is_empty()
  })
}

test "what a late call skipped goes once if the clock is set back to before the call" {
  play(() => {
    Scene { id, ann, .. } = spring_fair()
    wait_until(march(4, 11))
    since = checkpoint()
    ann.send(calling(id, :wet, 150))
    wait(10m)
    expect reminders_since(since).is_empty()

    move_clock(-30m)
    wait(5m)
    sent: List<Text> = ["Thu 11:10 Ann: Outdoor stage", "Thu 11:10 Cy: Outdoor stage"]
    expect reminders_since(since) == sent
    move_clock(30m)
    expect reminders_all_week(since) == sent
  })
}

test "two fairs both keep their reminders through a wrong clock, though one's zone is unknown" {
  play(() => {
    Scene { bo, .. } = wet_fair()
    wait(10s)
    details = fairs.Details { name: "Mars Fair", opens: march(6, 10) }
    other = bo.send(Server.fairs.start("Mars/Olympus", details))
    arrange(bo, other, "Gazebo", :wet, 80, march(3, 15))
    since = checkpoint()
    bo.send(calling(other, :dry, 0))
    wait(1m)
    [mail] = since.outgoing_calls("MAIL") else panic("only Bo is on its crew")
    expect mail.body.lines().has("  Free to cancel until Wed, Mar 3, 3:00 PM UTC")

    move_clock(168h)
    wait(10s)
    move_clock(-168h)
    found = reminders_all_week(since)
    expect found.filter(it => it.contains("Gazebo"))
      == ["Tue 15:00 Bo: Gazebo", "Wed 13:00 Bo: Gazebo"]
    expect found.filter(it => not it.contains("Gazebo")) == usual_reminders
  })
}

// ## Any wrong clock, against a plain model

// What else goes wrong while the clock is.
type Trouble = nothing | restart_during | restart_after | relay_down

// Times are in hours from the start of Monday.
data Owed { person: Text, title: Text, due: Int, free_until: Int }

const all_owed: List<Owed> = [
  Owed { person: "Bo", title: "Ice cream van", due: 36, free_until: 60 },
  Owed { person: "Bo", title: "Ice cream van", due: 58, free_until: 60 },
  Owed { person: "Ann", title: "Ice cream van", due: 58, free_until: 60 },
  Owed { person: "Cy", title: "Outdoor stage", due: 60, free_until: 84 },
  Owed { person: "Cy", title: "Outdoor stage", due: 82, free_until: 84 },
  Owed { person: "Ann", title: "Outdoor stage", due: 82, free_until: 84 },
]

// Takes out what goes when it's really just after `hour`, and the clock is `ahead` by so many more.
fn emails_at(edit owed: List<Owed>, hour: Int, ahead: Int) -> List<Text> {
  going = owed.filter(it => it.due <= hour + ahead < it.free_until)
  owed.retain(it => not going.has(it))
  time = "{["Mon", "Tue", "Wed", "Thu"][hour / 24]} {(hour % 24).zero_pad(2)}:00"
  Set.of(going.map(it => Text("{time} {it.person}: {it.title}"))).keys()
}

test "each reminder goes once, as soon as the clock and the relay allow" (troubles: [Trouble; 3]) {
  set_time_limit(5m)
  play(() => {
    _ = wet_fair()
    since = checkpoint()
    var owed = copy all_owed, expected = List<Text>(), hour = 9
    for trouble in troubles {
      for _ in 0..=Sim.below(14) {
        hour += 1
        run_until(march(1, 0) + 1h * hour)
        expected += emails_at(edit owed, hour, 0)
      }

      ahead = sim.one_of([-9000, -30, -1, 1, 3, 27, 52, 168, 9000])
      if trouble is :relay_down { set_peer("smtp", :down, optional: true) }
      move_clock(1h * ahead)
      wait(30s)
      if trouble is :restart_during { restart() }
      for extra in 0..=sim.one_of([0, 0, 2, 13]) {
        if extra > 0 {
          hour += 1
          run_until(march(1, 0) + 1h * (hour + ahead))
        }

        if trouble != :relay_down { expected += emails_at(edit owed, hour, ahead) }
      }

      move_clock(-1h * ahead)
      if trouble is :restart_after { restart() }
      set_peer("smtp", :ok, optional: true)
      wait(4m)
      expected += emails_at(edit owed, hour, 0)
    }

    run_until(march(4, 23))
    for later in hour + 1..96 { expected += emails_at(edit owed, later, 0) }
    expect reminders_since(since).sorted() == expected.sorted()
  })
}

test "a call or a move that's made while the clock is ahead still gets its reminders" {
  play(() => {
    Scene { id, ann, cy, .. } = spring_fair()
    (since, is_call_early) = (checkpoint(), each(true, false))
    move(cy, id, "Outdoor stage", march(4, if is_call_early { 15 } else { 12 }))
    if is_call_early { ann.send(calling(id, :wet, 0)) }
    move_clock(100h)
    wait(10s)
    if is_call_early {
      move(cy, id, "Outdoor stage", march(4, 12))
    } else {
      ann.send(calling(id, :wet, 1_050))
    }

    wait(each(0s, 10s))
    move_clock(-100h)
    expect reminders_all_week(since) == usual_reminders
  })
}
