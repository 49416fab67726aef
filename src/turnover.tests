import test_tabs { css }
import server/scenarios { becomes_true }
import ./arrangements
import ./fairs
import ./main { play }
import ./scene { Scene, calling, disable_account, empty_fair, link_code, own_id, spring_fair }

with scenarios

test "someone who is removed loses the fair and the link, and the organizer gets their list"
    with test_tabs {
  play(() => {
    Scene { id, ann, bo, .. } = spring_fair()
    if each(false, true) { ann.send(calling(id, :wet, 0)) }
    (old_code, bos_tab) = (link_code(ann, id), bo.open_tab("/fairs/{id}/list"))
    expect bos_tab.is_visible("Marquee")
    office = ann.open_tab("/fairs/{id}/crew")
    office.click("More for Bo")
    office.click("Take off the crew")
    office.click("Take them off")

    expect ann.send(Server.arrangements.list(id)).map(row => row.owner)
      == ["Ann", "Ann", "Ann", "Cy", "Cy", "Ann"]
    expect becomes_true(5s, () => not bos_tab.is_visible("Marquee"))
    expect bo.send(Server.fairs.mine()).is_empty()
    expect bo.send(Server.crew.join(id, old_code, "Food")) fails e and e.kind is :not_found
  })
}

test "after a handover, only the new organizer can make the call" with test_tabs {
  play(() => {
    Scene { id, ann, cy, .. } = spring_fair()
    office = ann.open_tab("/fairs/{id}/crew")
    office.click("More for Cy")
    office.click("Make the organizer")
    office.click("Hand over")
    expect office.texts(css(".person strong")) == ["Cy", "Ann", "Bo"]
    expect not office.is_visible("More for Bo")
    expect ann.send(calling(id, :dry, 0)) fails e and e.kind is :forbidden
    cy.send(calling(id, :wet, 0))
  })
}

test "someone with nothing to look after can leave" with test_tabs {
  play(() => {
    Scene { id, bo, .. } = empty_fair()
    tab = bo.open_tab("/fairs/{id}/crew")
    tab.click("Leave")
    tab.click("Leave the crew")
    expect tab.is_visible("No fairs yet")
  })
}

test "nobody walks out on their arrangements or on the call, or takes over the fair" {
  play(() => {
    Scene { id, ann, bo, cy } = spring_fair()
    expect bo.send(Server.turnover.leave(id)) fails e and e.message.contains("still look after")
    expect ann.send(Server.turnover.leave(id)) fails e and e.message.contains("before you leave")
    expect ann.send(Server.turnover.remove(id, own_id(ann, id))) fails e and e.kind is :invalid
    expect ann.send(Server.turnover.hand_over(id, "nobody")) fails e and e.kind is :invalid
    expect bo.send(Server.turnover.remove(id, own_id(cy, id))) fails e and e.kind is :forbidden
    expect bo.send(Server.turnover.hand_over(id, own_id(bo, id))) fails e and e.kind is :forbidden

    cy_id = own_id(cy, id)
    disable_account(cy_id)
    expect ann.send(Server.turnover.hand_over(id, cy_id)) fails e and e.message.contains("disabled")
  })
}
