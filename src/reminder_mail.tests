// What a reminder says, and its delivery.
import calls { Edit }
import server/scenarios {
  Behavior, PeerResponse, checkpoint, kill, listen_at, write_bytes, set_peer, set_peer_behavior,
  start, wait,
}
import ./account { signed_in }
import ./arrangements
import ./inbox { emails_to, reminders_since }
import ./main { play }
import ./scene {
  Scene, arrange, calling, delete_fair, disable_account, find, give, march, move, own_id, restart,
  revise, run_until, spring_fair, tick, wait_until, wet_fair,
}
import ./turnover

with scenarios

// Bo has had its first by then.
const before_vans_last_reminder = march(3, 9)

test "a reminder gives each arrangement as the call's email does, and who looks after it" {
  play(() => {
    Scene { id, ann, bo, .. } = spring_fair()
    revise(bo, id, "Ice cream van", details => { details.contact = "555\n0100" })
    arrange(ann, id, "Parasols", :dry, 40.50, march(3, 12))
    ann.send(calling(id, :wet, 0))
    wait_until(march(3, 9))
    since = checkpoint()
    wait(65m)
    [to_ann] = emails_to("Ann", since) else panic("she gets one")
    expect to_ann.body.lines() == [
      "Time is running out to cancel what Spring Fair no longer needs.",
      "",
      "To cancel:",
      "- Ice cream van, 150.00 USD",
      "  555 0100",
      "  Free to cancel until Wed, Mar 3, 7:00 AM EST",
      "  Looked after by Bo",
      "- Parasols, 40.50 USD",
      "  Free to cancel until Wed, Mar 3, 7:00 AM EST",
      "  Looked after by Ann",
      "",
      "Tick them off at https://app.example/fairs/{id}",
    ]
    expect emails_to("Bo", since)[0].contains("/fairs/{id}/list")
  })
}

test "however the relay fails, both reminders go in one email as soon as it works again" {
  play(() => {
    _ = wet_fair(until: march(2, 11))
    refusals = [421, 450, 452, 550, 552, 553, 554].map(code => PeerResponse.status(code))
    set_peer("smtp", each(refusals + [:down, :drop, :stall]), optional: true)
    wait_until(march(3, 11))
    since = checkpoint()
    set_peer("smtp", :ok)
    wait(10m)
    wait(30m)
    expect reminders_since(since) == ["Wed 11:00 Ann: Ice cream van", "Wed 11:00 Bo: Ice cream van"]
  })
}

test "who gets a reminder that was held up, and whether it's needed, are decided as it's sent" {
  play(() => {
    Scene { id, ann, bo, cy } = wet_fair(until: before_vans_last_reminder)
    set_peer("smtp", :status(450))
    wait_until(march(3, 11))
    names: List<Text> = match each(
      "give",
      "hand over",
      "remove",
      "disable",
      "cancel",
      "delete",
      "too late",
    ) {
      "give" => {
        give(ann, id, "Ice cream van", cy)
        ["Ann", "Cy"]
      }
      "hand over" => {
        ann.send(Server.turnover.hand_over(id, own_id(cy, id)))
        ["Bo", "Cy"]
      }
      "remove" => {
        ann.send(Server.turnover.remove(id, own_id(bo, id)))
        ["Ann"]
      }
      "disable" => {
        disable_account(own_id(ann, id))
        ["Bo"]
      }
      "cancel" => {
        tick(bo, id, "Ice cream van", :canceled)
        []
      }
      "delete" => {
        for title in ["Ice cream van", "Outdoor stage"] { tick(ann, id, title, :canceled) }
        delete_fair(ann, id)
        []
      }
      else => {
        tick(cy, id, "Outdoor stage", :canceled)
        wait_until(march(3, 12) + 1s)
        []
      }
    }

    since = checkpoint()
    set_peer("smtp", :ok, optional: true)
    wait(10m)
    expect reminders_since(since) == names.map(name => "Wed 11:00 {name}: Ice cream van")
  })
}

test "an undo doesn't bring back a reminder that fell due while it was canceled and mail was down" {
  play(() => {
    Scene { id, ann, bo, .. } = spring_fair()
    arrange(bo, id, "Parasols", :dry, 40, march(3, 12))
    ann.send(calling(id, :wet, 0))
    run_until(march(2, 11))
    set_peer("smtp", :status(450))
    was_due_first = each(false, true)
    if was_due_first { run_until(march(2, 12)) }
    tick(bo, id, "Ice cream van", :canceled)
    run_until(march(2, 13))
    tick(bo, id, "Ice cream van", :held)
    since = checkpoint()
    set_peer("smtp", :ok)
    wait(5m)
    run_until(march(3, 11))
    expect reminders_since(since) == [
      if was_due_first {
        "Tue 13:00 Bo: Ice cream van, Parasols"
      } else {
        "Tue 13:00 Bo: Parasols"
      },
      "Wed 10:00 Ann: Ice cream van, Parasols",
      "Wed 10:00 Bo: Ice cream van, Parasols",
    ]
  })
}

test "one full mailbox neither delays nor repeats another's reminder, even if they take it over" {
  play(() => {
    Scene { id, ann, cy, .. } = wet_fair(until: before_vans_last_reminder)
    set_peer_behavior("smtp", Behavior { response: :status(552), path: "Bo@example.com" })
    before = checkpoint()
    run_until(march(3, 11))
    expect reminders_since(before).filter(it => it.contains("Ann"))
      == ["Wed 10:00 Ann: Ice cream van"]

    is_for_cy = each(false, true)
    give(ann, id, "Ice cream van", if is_for_cy { cy } else { ann })
    since = checkpoint()
    restart()
    wait(10m)
    expect reminders_since(since).join("")
      == if is_for_cy { "Wed 11:00 Cy: Ice cream van" } else { "" }
  })
}

test "a reminder that falls due while another is on its way gets an email of its own" {
  play(() => {
    Scene { id, ann, bo, .. } = spring_fair()
    arrange(bo, id, "Parasols", :dry, 40, march(3, 12) + 10s)
    ann.send(calling(id, :wet, 0))
    wait_until(march(2, 12) - 1m)
    since = checkpoint()
    set_peer("smtp", :slow(each(20s, 90s)))
    wait(10m)
    expect reminders_since(since) == ["Tue 12:00 Bo: Ice cream van", "Tue 12:00 Bo: Parasols"]
  })
}

test "a reminder that's held up is only sent for the latest time" {
  play(() => {
    Scene { id, bo, .. } = wet_fair(until: before_vans_last_reminder)
    set_peer("smtp", :status(450))
    wait_until(march(3, 11))
    move(bo, id, "Ice cream van", march(3, 15))
    since = checkpoint()
    set_peer("smtp", :ok)
    wait(10m)
    expect reminders_since(since) == ["Wed 11:00 Bo: Ice cream van"]
    expect since.outgoing_calls("MAIL")[0].contains("until Wed, Mar 3, 10:00 AM EST")
  })
}

test "an email that the relay has already taken doesn't count for a new time, even the same again" {
  play(() => {
    Scene { id, bo, .. } = wet_fair()
    move(bo, id, "Ice cream van", march(3, 13))
    wait_until(march(2, 13) - 1m)
    since = checkpoint()
    set_peer("smtp", :slow(90s))
    wait_until(march(2, 13) + 30s)
    move(bo, id, "Ice cream van", march(3, 11))
    is_moved_back = each(false, true)
    if is_moved_back { move(bo, id, "Ice cream van", march(3, 13)) }
    wait(10m)
    expect reminders_since(since) == ["Tue 13:00 Bo: Ice cream van", "Tue 13:00 Bo: Ice cream van"]
    expect since.outgoing_calls("MAIL")[1]
      .contains(if is_moved_back { "8:00 AM" } else { "6:00 AM" })
  })
}

test "a move that's due a reminder gets it, even if the server crashes or its disk fails" {
  set_time_limit(120s)
  play(() => {
    Scene { id, bo, .. } = wet_fair(until: before_vans_last_reminder)
    van = find(bo, id, "Ice cream van")
    var later = copy van.details
    later.terms.free_until = march(3, 15)
    moving = Server.arrangements.update(id, van.id, Edit.of(van.details, later))
    (same_call, since) = (bo.with_header("idempotency-key", "the-move"), checkpoint())
    _ = simulate(() => same_call.post_call(moving))
    _ = same_call.send(moving)
    wait(5m)
    mails = emails_to("Bo", since)
    expect not mails.is_empty() and mails.all(it => it.contains("until Wed, Mar 3, 10:00 AM EST"))
  })
}

test "an email isn't completed if it goes stale while a slow relay is answering" {
  play(() => {
    Scene { id, bo, .. } = wet_fair(until: before_vans_last_reminder)
    disable_account(own_id(signed_in("Ann"), id))
    kill()
    wait_until(march(3, 12) - 20s)
    listen_at("relay", 2525)
    start(["SMTP=127.0.0.1:2525"])
    for code in [220, 250, 250, 250] { _ = write_bytes("relay", "{code} ok\r\n", 5s) }

    meanwhile = each("nothing", "canceled", "moved", "too late")
    if meanwhile == "canceled" { tick(bo, id, "Ice cream van", :canceled) }
    if meanwhile == "moved" { move(bo, id, "Ice cream van", march(3, 13)) }
    if meanwhile == "too late" { wait_until(march(3, 12) + 1s) }
    rest = write_bytes("relay", "354 go on\r\n", 5s).bytes()
    expect rest.ends_with("\r\n.\r\n") == (meanwhile == "nothing")
  })
}
