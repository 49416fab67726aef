// Reminders, when the server's clock is wrong for a while.
import server/scenarios { checkpoint, kill, move_clock, start, wait }
import ./main { play }
import ./moves { wet_monday }
import ./reminders { reminders_all_week }
import ./scene { march, run_until, wait_until }

with scenarios

const usual_reminders: List<Text> = [
  "Tue 12:00 Bo: Ice cream van",
  "Wed 10:00 Ann: Ice cream van",
  "Wed 10:00 Bo: Ice cream van",
  "Wed 12:00 Cy: Outdoor stage",
  "Thu 10:00 Ann: Outdoor stage",
  "Thu 10:00 Cy: Outdoor stage",
]

fn restart() {
  kill()
  start([])
}

test "ten seconds of a clock that's a week ahead lose no reminder, with or without a restart" {
  play(() => {
    _ = wet_monday()
    (since, restarted) = (checkpoint(), each("never", "during", "after"))
    wait(1m)
    move_clock(168h)
    wait(5s)
    if restarted == "during" { restart() }
    wait(5s)
    move_clock(-168h)
    if restarted == "after" { restart() }
    expect reminders_all_week(since) == usual_reminders
  })
}

test "a reminder that went while the clock was ahead isn't sent again, and the rest go as usual" {
  play(() => {
    _ = wet_monday()
    since = checkpoint()
    wait(1m)
    move_clock(52h)
    wait(10s)
    move_clock(-52h)
    expect reminders_all_week(since)
      == ["Mon 09:00 Cy: Outdoor stage"]
        + usual_reminders.filter(it => not it.starts_with("Wed 12"))
  })
}

test "once the clock is right, a reminder that's overdue goes, unless it's too late" {
  play(() => {
    _ = wet_monday()
    since = checkpoint()
    wait(1m)
    move_clock(168h)
    wait_until(march(10, 13))
    move_clock(-168h)
    wait(5m)
    expect reminders_all_week(since) == [
      "Wed 13:00 Cy: Outdoor stage",
      "Thu 10:00 Ann: Outdoor stage",
      "Thu 10:00 Cy: Outdoor stage",
    ]
  })
}
