import calls { Edit }
import tasks
import server/scenarios
import ./account { joined }
import ./main { play }
import ./scene { Scene, calling, find, march, own_id, priced, restart, spring_fair, tick, wet_fair }
import ./turnover

with scenarios

fn titles(rows: [Listed]) -> Text { rows.map(row => Text(row.item.details.title)).join(", ") }

test "before the call, what both plans need is to confirm, and the rest is on hold" {
  play(() => {
    Scene { id, cy, .. } = spring_fair()
    found = cy.send(Server.lists.all(id))
      .map(it => "{titles(it.to_confirm)} / {titles(it.to_cancel)} / {titles(it.on_hold)}")
    expect found == [
      "Toilets /  / ",
      " /  / Marquee, Ice cream van, Soup urns",
      " /  / Outdoor stage, Village hall",
    ]
  })
}

test "each call gives each person the right things to confirm and to cancel" {
  play(() => {
    Scene { id, ann, cy, .. } = spring_fair()
    weather = each(Weather.dry, Weather.wet)
    ann.send(calling(id, weather, 0))
    found =
      cy.send(Server.lists.all(id)).map(it => "{titles(it.to_confirm)} / {titles(it.to_cancel)}")
    expect found == match weather {
      :dry => ["Toilets / ", "Ice cream van / Marquee, Soup urns", "Outdoor stage / Village hall"]
      :wet => ["Toilets / ", "Marquee, Soup urns / Ice cream van", "Village hall / Outdoor stage"]
    }
  })
}

test "nobody confirms from the losing plan, not the organizer, and not after a restart" {
  play(() => {
    Scene { id, ann, bo, .. } = spring_fair()
    from_old_screen = Server.lists.mark(id, priced(find(bo, id, "Ice cream van")), :confirmed)
    ann.send(calling(id, :wet, 0))
    restart()
    for person in [copy bo, ann] {
      expect person.send(from_old_screen) fails e and e.message.contains("the dry plan is off")
    }

    expect find(bo, id, "Ice cream van").status is :held
  })
}

test "something that was confirmed before it lost has to be canceled, and can't be confirmed again" {
  play(() => {
    Scene { id, ann, bo, .. } = spring_fair()
    tick(bo, id, "Ice cream van", :confirmed)
    ann.send(calling(id, :wet, 0))
    expect titles(bo.send(Server.lists.all(id))[1].to_cancel) == "Ice cream van"
    for status in [Status.canceled, Status.held] {
      tick(bo, id, "Ice cream van", status)
      expect tick(bo, id, "Ice cream van", :confirmed) fails e
        and e.message.contains("the dry plan is off")
    }
  })
}

test "a confirmation that races the call is saved just if it's accepted, and is to cancel either way" {
  play(() => {
    Scene { id, ann, bo, .. } = spring_fair()
    confirming = Server.lists.mark(id, priced(find(bo, id, "Ice cream van")), :confirmed)
    replies = simulate(only: [], () => {
      tasks.map_index(2, i => if i == 0 {
        ann.post_call(calling(id, :wet, 0))
      } else {
        bo.post_call(confirming)
      })
    })

    expect replies[0].status() == 200
    van = copy bo.send(Server.lists.all(id))[1].to_cancel[0].item
    expect (van.status is :confirmed) == (replies[1].status() == 200)
  })
}

test "nothing is canceled while the fair needs it or may need it" {
  play(() => {
    Scene { id, ann, bo, .. } = spring_fair()
    canceling = Server.lists.mark(id, priced(find(bo, id, each("Marquee", "Toilets"))), :canceled)
    expect ann.send(canceling) fails e and e.message.contains("no call has gone against it")
    ann.send(calling(id, :wet, 0))
    expect ann.send(canceling) fails e and e.message.contains("no call has gone against it")
  })
}

test "nobody ticks off someone else's list but the organizer" {
  play(() => {
    Scene { id, ann, bo, cy } = spring_fair()
    confirming = Server.lists.mark(id, priced(find(bo, id, "Marquee")), :confirmed)
    expect cy.send(confirming) fails e and e.kind is :forbidden
    expect joined("Mal").send(confirming) fails e and e.kind is :not_found
    ann.send(confirming)
    expect bo.send(confirming) fails e and e.code == "changed_elsewhere"
  })
}

test "a tick lasts through an edit, and when its owner is taken off the crew" {
  play(() => {
    Scene { id, ann, bo, .. } = wet_fair()
    tick(bo, id, "Ice cream van", :canceled)
    van = find(bo, id, "Ice cream van")
    with_number = arrangements.Details { ..van.details, contact: "555 0100" }
    _ = bo.send(Server.arrangements.update(id, van.id, Edit.of(van.details, with_number)))
    ann.send(Server.turnover.remove(id, own_id(bo, id)))

    details = arrangements.Details { ..with_number, owner_id: own_id(ann, id) }
    expect find(ann, id, "Ice cream van")
      == Arrangement { id: van.id, details, status: :canceled, cancellation: van.cancellation }
  })
}

// A scene's request takes a few milliseconds, so it can't be timed this closely.
test "at the very moment of a last free time, canceling is still charged nothing" {
  terms = Terms { need: :dry, cost: 150, free_until: march(3, 12) }
  expect canceling(terms, "bo", march(3, 12)).charge == 0
  expect canceling(terms, "bo", march(3, 12) + 1us).charge == 150
}
