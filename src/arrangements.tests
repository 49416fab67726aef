import server/scenarios { anonymous }
import ./account { joined }
import ./main { play }
import ./scene { Scene, empty_fair, entry, find, march, own_id, restart, spring_fair }
import ./fairs

with scenarios

test "everyone on the crew sees the whole plan, and strangers see none of it" {
  play(() => {
    Scene { id, bo, .. } = spring_fair()
    rows = bo.send(Server.arrangements.list(id))
    expect rows.map(row => row.item.details.title)
      == ["Toilets", "Marquee", "Ice cream van", "Outdoor stage", "Village hall", "Soup urns"]
    expect rows.map(row => row.owner) == ["Ann", "Bo", "Bo", "Cy", "Cy", "Bo"]
    expect rows.map(row => row.may_change) == [false, true, true, false, false, true]
    expect joined("Mal").send(Server.arrangements.list(id)) fails e and e.kind is :not_found
    expect anonymous().send(Server.arrangements.list(id)) fails e and e.kind is :signed_out
  })
}

test "only its owner or the organizer can edit or remove an arrangement" {
  play(() => {
    Scene { id, ann, bo, cy } = spring_fair()
    marquee = find(bo, id, "Marquee")
    renaming = Edit.of(marquee.details, Details { ..marquee.details, title: "Tent" })
    expect cy.send(Server.arrangements.update(id, marquee.id, renaming)) fails e
      and e.message == "Only Bo or the organizer can change that."
    expect cy.send(Server.arrangements.remove(id, Seen.of(marquee))) fails e
      and e.kind is :forbidden

    _ = ann.send(Server.arrangements.update(id, marquee.id, renaming))
    expect bo.send(Server.arrangements.remove(id, Seen.of(marquee))) fails e
      and e.code == "changed_elsewhere"
    bo.send(Server.arrangements.remove(id, Seen.of(find(bo, id, "Tent"))))
    expect bo.send(Server.arrangements.list(id)).size == 5
  })
}

test "only the organizer gives an arrangement to someone else, who has to be on the crew" {
  play(() => {
    Scene { id, ann, bo, cy } = empty_fair()
    for_cy = entry(own_id(cy, id), "Lights", :both, 90, march(3, 12))
    expect bo.send(Server.arrangements.add(id, for_cy)) fails e and e.kind is :forbidden
    expect ann.send(Server.arrangements.add(id, Details { ..for_cy, owner_id: "nobody" })) fails e
      and e.message == "That person isn't on the crew."
    ann.send(Server.arrangements.add(id, for_cy))
    expect cy.send(Server.arrangements.list(id))[0].may_change
  })
}

test "organizing one fair gives no hold on another's arrangements" {
  play(() => {
    Scene { id, bo, cy, .. } = spring_fair()
    own_fair =
      cy.send(Server.fairs.start("UTC", fairs.Details { name: "Cy's", opens: march(7, 10) }))
    marquee = Seen.of(find(bo, id, "Marquee"))
    expect cy.send(Server.arrangements.remove(own_fair, marquee)) fails e and e.kind is :not_found
    expect cy.send(Server.arrangements.list(own_fair)).is_empty()
  })
}

test "an arrangement is added once, even if it's sent again after the server is killed" {
  play(() => {
    Scene { id, bo, .. } = empty_fair()
    adding = Server.arrangements.add(id, entry(own_id(bo, id), "Urns", :wet, 40, march(3, 12)))
    same_call = bo.with_header("idempotency-key", "k1")
    same_call.send(adding)
    restart()
    same_call.send(adding)
    expect bo.send(Server.arrangements.list(id)).size == 1
  })
}
