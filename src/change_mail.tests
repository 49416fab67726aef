// The email that says that someone's list has changed.
import calls { Edit, Seen }
import sim
import tasks
import test_tabs { css }
import server/scenarios { Checkpoint, TestClient, checkpoint, set_peer, wait }
import ../share/weather { Need, Weather }
import ./account { signed_in }
import ./arrangements { Status }
import ./fairs
import ./inbox { changes_mailed_to }
import ./lists
import ./main { play }
import ./scene {
  Scene, arrange, calling, disable_account, entry, find, give, march, move, own_id, priced, restart,
  revise, spring_fair, tick, utc, wet_fair,
}
import ./turnover

with scenarios

const after_the_calls_emails = march(1, 9) + 15s

// How many such emails Ann, Bo and Cy have had, five minutes from now.
fn counts_in_five_minutes(since: Checkpoint) -> List<Int> {
  wait(5m)
  ["Ann", "Bo", "Cy"].map(name => changes_mailed_to(name, since).size)
}

test "someone who's given an arrangement after the call is emailed, even if the server restarts" {
  play(() => {
    Scene { id, ann, bo, .. } = wet_fair(until: after_the_calls_emails)
    since = checkpoint()
    give(ann, id, "Outdoor stage", bo)
    restart()
    expect counts_in_five_minutes(since) == [0, 1, 0] and since.outgoing_calls("MAIL").size == 1
    expect changes_mailed_to("Bo", since)[0] == [
      "Spring Fair is going ahead with the wet plan.",
      "",
      "To cancel:",
      "- Ice cream van, 150.00 USD",
      "  Free to cancel until Wed, Mar 3, 7:00 AM EST",
      "- Outdoor stage, 900.00 USD",
      "  Free to cancel until Thu, Mar 4, 7:00 AM EST",
      "",
      "To confirm:",
      "- Marquee, 600.00 USD",
      "- Soup urns, 40.50 USD",
      "",
      "Tick them off at https://app.example/fairs/{id}/list",
    ]
  })
}

test "nobody is emailed for their own act, for what's done, or before the call" {
  play(() => {
    Scene { id, ann, bo, cy } = spring_fair()
    since = checkpoint()
    give(ann, id, "Soup urns", cy)
    ann.send(calling(id, :wet, 0))
    wait(10s)
    give(ann, id, "Village hall", ann)
    revise(ann, id, "Marquee", details => { details.contact = "555 0100" })
    arrange(bo, id, "Umbrellas", :wet, 30, march(5, 12))
    tick(cy, id, "Outdoor stage", :canceled)
    give(ann, id, "Outdoor stage", bo)
    expect counts_in_five_minutes(since) == [0, 0, 0]

    tick(ann, id, "Outdoor stage", :held)
    expect counts_in_five_minutes(since) == [0, 1, 0]
    expect changes_mailed_to("Bo", since)[0].has("- Outdoor stage, 900.00 USD")
  })
}

test "someone is emailed when an arrangement is added for them" {
  play(() => {
    Scene { id, ann, cy, .. } = wet_fair(until: after_the_calls_emails)
    since = checkpoint()
    ann.send(Server.arrangements.add(id, entry(own_id(cy, id), "Mats", :both, 0, march(5, 9))))
    expect counts_in_five_minutes(since) == [0, 0, 1]
    expect changes_mailed_to("Cy", since)[0].has("- Mats, 0.00 USD")
  })
}

test "its list goes by a time that has moved, with the year if that's far from the fair" {
  play(() => {
    Scene { id, ann, bo, cy } = wet_fair(until: after_the_calls_emails)
    wait(1m)
    since = checkpoint()
    move(cy, id, "Outdoor stage", utc("2028-06-05T12:00"))
    give(ann, id, "Outdoor stage", bo)
    expect counts_in_five_minutes(since) == [0, 1, 0]
    expect changes_mailed_to("Bo", since)[0][2..8] == [
      "To cancel:",
      "- Ice cream van, 150.00 USD",
      "  Free to cancel until Wed, Mar 3, 7:00 AM EST",
      "- Outdoor stage, 900.00 USD",
      "  Free to cancel until Mon, Jun 5, 2028, 8:00 AM EDT",
      "",
    ]
  })
}

test "a form that was opened before a confirmation undoes it too, and its owner is emailed"
    with test_tabs {
  play(() => {
    Scene { id, ann, bo, .. } = wet_fair(until: after_the_calls_emails)
    (since, tab) = (checkpoint(), ann.open_tab("/fairs/{id}/arrangements"))
    tab.click("Edit Marquee")
    tick(bo, id, "Marquee", :confirmed)
    tab.type("Cost", "750")
    if each(false, true) {
      wait(3s)
      expect tab.has_text(css("dialog"), "undoes its confirmation")
    }

    tab.click("Save")
    expect find(bo, id, "Marquee").status is :held
    tab.click("Outlook")
    expect tab.texts(css(".sum dd")) == ["$0"]
    tab.close()
    expect counts_in_five_minutes(since) == [0, 1, 0]
    expect changes_mailed_to("Bo", since)[0][6..8] == ["To confirm:", "- Marquee, 750.00 USD"]
  })
}

// ## Delivery

test "changes share an email while the relay fails, and it has the list as it stands when it's sent" {
  play(() => {
    Scene { id, ann, bo, .. } = spring_fair()
    set_peer("smtp", each(:status(450), :status(552), :down, :drop, :stall), optional: true)
    ann.send(calling(id, :wet, 0))
    for title in ["Outdoor stage", "Village hall"] { give(ann, id, title, bo) }
    wait(2m)
    tick(bo, id, "Marquee", :confirmed)
    since = checkpoint()
    set_peer("smtp", :ok)
    wait(10m)
    expect counts_in_five_minutes(since) == [0, 1, 0]
    expect changes_mailed_to("Bo", since)[0].filter(line => line.starts_with("- ")) == [
      "- Ice cream van, 150.00 USD",
      "- Outdoor stage, 900.00 USD",
      "- Village hall, 250.00 USD",
      "- Soup urns, 40.50 USD",
    ]
    expect since.outgoing_calls("MAIL").size == 4  // The call's three still go.
  })
}

test "a change that's made while an email is on its way gets another" {
  play(() => {
    Scene { id, ann, bo, .. } = wet_fair(until: after_the_calls_emails)
    since = checkpoint()
    set_peer("smtp", :slow(20s))
    give(ann, id, "Outdoor stage", bo)
    wait(5s)
    give(ann, id, "Village hall", bo)
    wait(5m)
    expect changes_mailed_to("Bo", since).map(it => it.has("- Village hall, 250.00 USD"))
      == [false, true]
  })
}

test "of two changes at once, neither is left out" {
  set_time_limit(120s)
  play(() => {
    Scene { id, ann, cy, .. } = wet_fair(until: after_the_calls_emails)
    titles = ["Outdoor stage", "Village hall"]
    tick(cy, id, titles[0], :canceled)
    tick(cy, id, titles[1], :confirmed)
    undoing = titles.map(title => Server.lists.mark(id, priced(find(ann, id, title)), :held))
    (devices, since) = ([ann, signed_in("Ann")], checkpoint())
    _ = simulate(only: [], () => tasks.map_index(2, i => devices[i].post_call(undoing[i])))
    wait(5m)
    expect changes_mailed_to("Cy", since)
      .any(mail => mail.count(line => line.starts_with("- ")) == 2)
  })
}

test "a refused email is tried for three days from the change, however long ago the call was" {
  play(() => {
    Scene { id, ann, bo, .. } = wet_fair(until: after_the_calls_emails)
    wait(96h)
    set_peer("smtp", :status(550))
    give(ann, id, "Village hall", bo)
    (refused_for, sent) = each((71h, 1), (73h, 0))
    wait(refused_for)
    since = checkpoint()
    set_peer("smtp", :ok, optional: true)
    wait(25m)
    expect counts_in_five_minutes(since) == [0, sent, 0]

    give(ann, id, "Toilets", bo)
    expect counts_in_five_minutes(since) == [0, sent + 1, 0]
  })
}

test "one that's still waiting isn't sent to someone who has lost access" {
  play(() => {
    Scene { id, ann, bo, cy } = wet_fair(until: after_the_calls_emails)
    set_peer("smtp", :status(450))
    give(ann, id, "Village hall", bo)
    give(ann, id, "Toilets", cy)
    ann.send(Server.turnover.remove(id, own_id(bo, id)))
    disable_account(own_id(cy, id))
    wait(1m)
    since = checkpoint()
    set_peer("smtp", :ok, optional: true)
    wait(15m)
    expect since.outgoing_calls("MAIL").is_empty()
  })
}

// ## Any acts at all

type Act =
  | call(Weather)
  | add(Need)
  | give
  | rename
  | reprice
  | set_contact
  | tick_all
  | mark(Status)
  | remove
  | hand_over
  | take_off

// Many of these are refused, which must send nothing either.
fn attempt(
  act: Act,
  actor: TestClient,
  fair_id: Str,
  item: arrangements.Arrangement,
  other_id: Str,
) {
  var details = copy item.details
  match act {
    :call(weather) => actor.send(calling(fair_id, weather, 0))
    :add(need) =>
      actor.send(Server.arrangements.add(fair_id, entry(other_id, "Pegs", need, 5, march(5, 9))))
    :give => details.owner_id = other_id
    :rename => details.title = "Thing {Sim.below(3)}"
    :reprice => details.terms.cost = if details.terms.cost == 0 { 75 } else { 0 }
    :set_contact => details.contact = "555 010{Sim.below(3)}"
    :tick_all => for row in actor.send(Server.arrangements.list(fair_id)) {
      goal: Status = if row.has_lost { :canceled } else { :confirmed }
      if row.may_change {
        actor.send(Server.lists.mark(fair_id, priced(row.item), goal))
      }
    }
    :mark(status) => actor.send(Server.lists.mark(fair_id, priced(item), status))
    :remove => actor.send(Server.arrangements.remove(fair_id, Seen.of(item)))
    :hand_over => actor.send(Server.turnover.hand_over(fair_id, other_id))
    :take_off => actor.send(Server.turnover.remove(fair_id, other_id))
  }

  if details != item.details {
    _ = actor.send(Server.arrangements.update(fair_id, item.id, Edit.of(item.details, details)))
  }
}

// The ids of what this person's list shows as still to do.
fn work_of(name: Str, checklists: [lists.Checklist]) -> List<Text> {
  list = checklists.first_where(it => it.person.name == name) else return []
  left = list.to_cancel.filter(row => row.item.status != :canceled)
    + list.to_confirm.filter(row => row.item.status != :confirmed)
  left.map(row => row.item.id)
}

test "someone is emailed just when another's act adds to their list after the call" (
  called: Weather?,
  acts: [Act; 16],
) {
  set_time_limit(5m)
  play(() => {
    Scene { id, ann, bo, cy } = spring_fair()
    clients = Map.of([("Ann", copy ann), ("Bo", bo), ("Cy", cy)], pair => (Text(pair.0), pair.1))
    if called is some(weather) { ann.send(calling(id, weather, 0)) }
    var checklists = ann.send(Server.lists.all(id))
    for act in acts {
      // The organizer is listed first, and takes at least half of the turns.
      everyone = checklists.map(list => list.person)
      name = sim.one_of([copy everyone[0], sim.one_of(everyone)]).name
      actor = clients.get(name) else panic("nobody else joins")
      rows = actor.send(Server.arrangements.list(id))
      if rows.is_empty() { break }
      (since, is_called) = (checkpoint(), actor.send(Server.fairs.one(id)).call is not none)
      attempt(act, actor, id, sim.one_of(rows).item, sim.one_of(everyone).id) catch e {
        expect e.kind is :forbidden | :invalid
      }

      wait(2s)
      earlier = replace(edit checklists, actor.send(Server.lists.all(id)))
      for other, _ in clients {
        has_more = work_of(other, checklists).any(it => not work_of(other, earlier).has(it))
        expect changes_mailed_to(other, since).size
          == if is_called and other != name and has_more { 1 } else { 0 }
      }
    }
  })
}
