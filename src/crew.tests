import test_tabs { css, open_tab }
import server/scenarios
import ./account { join_by_form, joined, signed_in }
import ./main { play }
import ./scene { Scene, empty_fair, link_code }
import ./fairs

with scenarios

test "a newcomer follows the organizer's link, makes an account and joins" with test_tabs {
  play(() => {
    Scene { id, ann, .. } = empty_fair()
    office = ann.open_tab("/fairs/{id}/crew")
    office.click("Copy link")
    path = "/join/{id}#{link_code(ann, id)}"
    expect office.copied()?.ends_with(path) == true

    tab = open_tab(path, browser: "phone")
    join_by_form(tab, "Al")
    expect tab.is_visible("Join the crew of Spring Fair")
    tab.type("Your part", "Parking")
    tab.click("Join the crew")
    tab.click("Crew")
    expect tab.texts(css(".person strong")) == ["Ann", "Al", "Bo", "Cy"]
    expect tab.texts(css(".person small")) == ["Running the fair", "Parking", "Food", "Stage"]
    expect not tab.is_visible("Copy link")

    tab.click("Change my part")
    tab.type("Your part", "Gates")
    tab.click("Save")
    expect tab.texts(css(".person small"))[1] == "Gates"
  })
}

test "a link stops working once it's replaced, which only the organizer can do" with test_tabs {
  play(() => {
    Scene { id, ann, bo, .. } = empty_fair()
    (old_code, di) = (link_code(ann, id), joined("Di"))
    expect bo.send(Server.crew.list(id)).join_code is none
    expect bo.send(Server.crew.replace_link(id)) fails e and e.kind is :forbidden

    office = ann.open_tab("/fairs/{id}/crew")
    office.click("Replace link")
    office.click("Replace it")
    expect di.send(Server.crew.join(id, old_code, "Gates")) fails e and e.kind is :not_found
    expect di.open_tab("/join/{id}#{old_code}").has_text(css("main"), "doesn't work any more")
    di.send(Server.crew.join(id, link_code(ann, id), "Gates"))
  })
}

test "neither a stranger nor the site's admin can see a fair, or join it without the link" {
  play(() => {
    id = empty_fair().id
    for outsider in [joined("Mal"), signed_in("admin")] {
      expect outsider.send(Server.fairs.one(id)) fails e and e.kind is :not_found
      expect outsider.send(Server.crew.list(id)) fails e and e.kind is :not_found
      expect outsider.send(Server.crew.join(id, "", "Spy")) fails e and e.kind is :not_found
    }
  })
}

test "a crew is full at 100 people" {
  set_time_limit(120s)
  play(() => {
    Scene { id, ann, .. } = empty_fair()
    joining = Server.crew.join(id, link_code(ann, id), "Stewarding")
    for number in 4..=100 {
      scenarios.wait(10m)  // The server limits how fast one address makes accounts.
      joined("steward{number}").send(joining)
    }

    expect joined("late").send(joining) fails e and e.message.contains("This crew is full")
  })
}
