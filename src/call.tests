import calls { Edit }
import tasks
import server/scenarios { wait }
import ./account { joined, signed_in }
import ./arrangements
import ./fairs
import ./main { play }
import ./outlook
import ./scene { Scene, arrange, calling, find, march, own_id, restart, set_currency, spring_fair }
import ./turnover

with scenarios

test "only the organizer makes the call" {
  play(() => {
    Scene { id, ann, bo, .. } = spring_fair()
    expect bo.send(calling(id, :wet, 0)) fails e
      and e.message == "Only the organizer can call the weather."
    expect joined("Mal").send(calling(id, :wet, 0)) fails e and e.kind is :not_found
    expect signed_in("admin").send(calling(id, :wet, 0)) fails e and e.kind is :not_found
    ann.send(calling(id, :dry, 0))
    expect bo.send(Server.fairs.one(id)).call?.weather == :dry
  })
}

test "a call is final, even after a restart" {
  play(() => {
    Scene { id, ann, .. } = spring_fair()
    ann.send(calling(id, :wet, 0))
    restart()
    expect ann.send(calling(id, :dry, 0)) fails e and e.message.contains("already been called wet")
  })
}

test "of two calls at once, exactly one is made" {
  play(() => {
    Scene { id, ann, .. } = spring_fair()
    devices = [copy ann, signed_in("Ann")]
    replies = simulate(only: [], () => {
      tasks.map_index(2, i => devices[i].post_call(calling(id, Weather.all[i], 0)))
    })

    expect replies.count(reply => reply.status() == 200) == 1
    winner = if replies[0].status() == 200 { Weather.dry } else { Weather.wet }
    expect ann.send(Server.fairs.one(id)).call?.weather == winner
  })
}

test "a call isn't made at a cost that the organizer hasn't seen" {
  play(() => {
    Scene { id, ann, bo, .. } = spring_fair()
    wait(33h)  // The marquee's free cancellation ended an hour ago.
    expect ann.send(calling(id, :dry, 0)) fails e and e.message.contains("The cost has changed")
    arrange(bo, id, "Duckboards", :wet, 75, march(1, 8))
    expect ann.send(calling(id, :dry, 600)) fails e and e.message.contains("The cost has changed")
    expect ann.send(calling(id, :dry, 675.01)) fails e
      and e.message.contains("The cost has changed")
    ann.send(calling(id, :dry, 675))
  })
}

test "after the call, nothing joins the losing plan, leaves it or changes its cost" {
  play(() => {
    Scene { id, ann, bo, .. } = spring_fair()
    (van, marquee) = (find(bo, id, "Ice cream van"), find(bo, id, "Marquee"))
    ann.send(calling(id, :wet, 0))

    var rescued = copy van.details, cheaper = copy van.details, moved = copy marquee.details
    rescued.terms.need = :both
    cheaper.terms.cost = 1
    moved.terms.need = :dry
    for person in [copy bo, ann] {
      for (item, details) in [
        (copy van, copy rescued),
        (copy van, copy cheaper),
        (copy marquee, copy moved),
      ] {
        expect person.send(
          Server.arrangements.update(id, item.id, Edit.of(item.details, details))
        ) fails e and e.message.contains("the dry plan is closed")
      }

      expect person.send(Server.arrangements.remove(id, Seen.of(van))) fails e
        and e.kind is :invalid
      expect person.send(Server.arrangements.add(id, van.details)) fails e and e.kind is :invalid
    }

    // The winning plan stays open, and a wrong phone number can still be put right.
    arrange(bo, id, "Duckboards", :wet, 75, march(5, 8))
    with_number = arrangements.Details { ..van.details, contact: "555 0100" }
    _ = bo.send(Server.arrangements.update(id, van.id, Edit.of(van.details, with_number)))
  })
}

test "the bill stays as it was, though time passes and the plan and the crew change" {
  play(() => {
    Scene { id, ann, bo, cy } = spring_fair()
    wait(33h)
    ann.send(calling(id, :dry, 600))
    arrange(bo, id, "Parasols", :dry, 75, march(1, 8))
    cy.send(Server.arrangements.remove(id, Seen.of(find(cy, id, "Outdoor stage"))))
    ann.send(Server.turnover.remove(id, own_id(bo, id)))
    ann.send(Server.turnover.hand_over(id, own_id(cy, id)))
    wait(96h)

    if_dry = copy cy.send(Server.outlook.of(id)).choices[0]
    expect if_dry.quote.cost == 60_000 and if_dry.wasted.map(line => line.title) == ["Marquee"]
  })
}

test "after the call, the currency can't be changed" {
  play(() => {
    Scene { id, ann, bo, .. } = spring_fair()
    wait(33h)
    ann.send(calling(id, :dry, 600))
    expect set_currency(ann, id, :inr) fails e and e.message.contains("currency can't be changed")
    expect bo.send(Server.fairs.one(id)).details.currency is :usd
  })
}

test "a call is made once, even if the server crashes or its disk fails" {
  set_time_limit(120s)
  play(() => {
    Scene { id, ann, bo, .. } = spring_fair()
    same_call = ann.with_header("idempotency-key", "the-call")
    _ = simulate(() => same_call.post_call(calling(id, :wet, 0)))
    same_call.send(calling(id, :wet, 0))
    expect bo.send(Server.fairs.one(id)).call?.weather == :wet
  })
}
