import test_tabs { css }
import server/scenarios { becomes_true, wait }
import ./main { play }
import ./scene { Scene, calling, empty_fair, find, own_id, spring_fair, wet_fair }

with scenarios, test_tabs

test "an open list turns into what to cancel and confirm when the call is made" {
  play(() => {
    Scene { id, ann, bo, .. } = spring_fair()
    wait(33h)
    tab = bo.open_tab("/fairs/{id}/list")
    expect tab.texts(css("#on-hold strong")) == ["Marquee", "Ice cream van", "Soup urns"]
    expect tab.is_visible("Food · Nothing to do until the call")

    ann.send(calling(id, :dry, 600))
    expect becomes_true(5s, () => tab.is_visible("It's the dry plan"))
    expect tab.texts(css("#to-cancel strong")) == ["Soup urns", "Marquee"]
    expect tab.texts(css("#to-cancel .stakes")) == [
      "$40.50 · Free to cancel until Fri, Mar 5, 6:00 PM",
      "$600 · Free cancellation ended Tue, Mar 2, 5:00 PM",
    ]
    expect tab.texts(css("#to-confirm strong")) == ["Ice cream van"]
      and tab.count(css("#on-hold")) == 0
    expect tab.is_visible("Food · 2 to cancel, 1 to confirm") and tab.texts(css(".count")) == ["3"]
  })
}

test "someone works through their list, and takes back a slip" {
  play(() => {
    Scene { id, cy, .. } = wet_fair()
    tab = cy.open_tab("/fairs/{id}/list")
    tab.click("Mark canceled: Outdoor stage")
    expect tab.is_visible("Stage · 1 to confirm")
    tab.click("Mark confirmed: Village hall")
    expect tab.is_visible("Stage · All done") and tab.count(css(".count")) == 0
    expect tab.texts(css(".status")) == ["Canceled", "Confirmed"]
    tab.click("Correct charge: Outdoor stage")
    tab.type("What the supplier charged", "25")
    tab.click("Save")
    tab.click("Undo Outdoor stage")
    tab.click("Discard the record")
    expect tab.is_visible("Stage · 1 to cancel")
    tab.click("Mark canceled: Outdoor stage")
    expect tab.is_visible("Stage · All done")
  })
}

test "confirming from a screen that hasn't heard of the call is refused, with the reason" {
  play(() => {
    Scene { id, ann, bo, .. } = spring_fair()
    tab = bo.open_tab("/fairs/{id}/list")
    tab.set_network(:late_request(5s))
    tab.click("Mark confirmed: Ice cream van")
    ann.send(calling(id, :wet, 0))
    tab.set_network(:ok)
    wait(20s)
    expect tab.has_text(css("body"), "“Ice cream van” can't be confirmed")
    expect tab.is_visible("Mark canceled: Ice cream van")
    expect find(bo, id, "Ice cream van").status is :held
  })
}

test "anyone on the crew can read another's list, but only the organizer gets its buttons" {
  play(() => {
    Scene { id, ann, bo, cy } = spring_fair()
    tab = cy.open_tab("/fairs/{id}/crew")
    tab.click("Bo's list")
    expect tab.is_visible("Marquee") and not tab.is_visible("Mark confirmed: Marquee")
    expect ann.open_tab("/fairs/{id}/crew/{own_id(bo, id)}").is_visible("Mark confirmed: Marquee")
  })
}

test "an empty list says so" {
  play(() => {
    Scene { id, bo, .. } = empty_fair()
    expect bo.open_tab("/fairs/{id}/list").is_visible("There are no arrangements on this list.")
  })
}

test "a list points out what was confirmed early and then lost" {
  play(() => {
    Scene { id, ann, cy, .. } = spring_fair()
    tab = cy.open_tab("/fairs/{id}/list")
    tab.click("Mark confirmed: Outdoor stage")
    ann.send(calling(id, :wet, 0))
    wait(3s)
    expect tab.texts(css("#to-cancel .stakes"))
      == ["$900 · Free to cancel until Thu, Mar 4, 12:00 PM · It was confirmed before the call"]
  })
}
