// Tests that go over all of a fair's screens.
import test_tabs { css }
import server/scenarios
import ./account { joined }
import ./crew
import ./main { play }
import ./scene { Scene, arrange, calling, correct, link_code, march, spring_fair, tick, wet_fair }

with scenarios, test_tabs

test "every screen fits a phone, even with a long name and a large cost" {
  set_time_limit(120s)
  play(() => {
    Scene { id, ann, .. } = spring_fair()
    arrange(ann, id, "W".repeat(80), :dry, 9_999_999.99, march(5, 9))
    if each(false, true) { ann.send(calling(id, :wet, 0)) }
    tab = ann.open_tab("/fairs/{id}")
    tab.resize(360, 800)
    for section in ["", "/arrangements", "/list", "/crew", "/settings"] {
      address: Text = "/fairs/{id}{section}"
      tab.visit(address)
      expect tab.is_visible("Spring Fair") and not tab.overflows_horizontally(css("html"))
    }
  })
}

test "the ledger, a record and its form fit a phone, even with long names and large charges" {
  set_time_limit(120s)
  play(() => {
    Scene { id, ann, .. } = spring_fair()
    (billed, unbilled, helper) = ("W".repeat(80), "M".repeat(80), joined("W".repeat(50)))
    helper.send(Server.crew.join(id, link_code(ann, id), "Gates"))
    arrange(helper, id, billed, :dry, 9_999_999.99, march(1, 8))
    arrange(helper, id, unbilled, :dry, 9_999_999.99, march(5, 9))
    ann.send(calling(id, :wet, 9_999_999.99))
    for title in [copy billed, unbilled] {
      tick(helper, id, title, :canceled)
      correct(helper, id, title, 7_777_777.77)
    }

    tab = helper.open_tab("/fairs/{id}")
    tab.resize(320, 800)
    expect tab.count(css("#ledger li")) == 2 and not tab.overflows_horizontally(css("#ledger"))
    expect not tab.overflows_horizontally(css("html"))
    tab.visit("/fairs/{id}/list")
    expect not tab.overflows_horizontally(css("html"))
    tab.click("Correct charge: {billed}")
    expect not tab.overflows_horizontally(css("dialog"))
  })
}

test "on a phone, a refused delete's words are clear of the edges of their box" {
  play(() => {
    Scene { id, ann, .. } = wet_fair()
    tab = ann.open_tab("/fairs/{id}/settings")
    tab.resize(each(320, 390), 800)
    tab.click("Delete this fair")
    tab.click("Delete it")
    (box, words) = (tab.bounding_box(css("#notices")), tab.bounding_box(css("#notices span")))
    expect words.y - box.y >= 8.0 and box.y + box.height - (words.y + words.height) >= 8.0
    expect words.x - box.x >= 8.0 and box.x + box.width - (words.x + words.width) >= 8.0
  })
}

// The look fills a button in unless it has one of these classes.
test "Correct charge and Undo are filled in, unlike the label beside them" {
  play(() => {
    Scene { id, bo, .. } = wet_fair()
    tick(bo, id, "Ice cream van", :canceled)
    tab = bo.open_tab("/fairs/{id}/list")
    expect tab.texts(css("#to-cancel button:not(.ghost, .link, .plain)"))
      == ["Correct charge", "Undo"]
  })
}

test "clicking and typing at random breaks nothing" {
  set_time_limit(120s)
  play(() => {
    Scene { id, ann, bo, .. } = spring_fair()
    if each(false, true) { ann.send(calling(id, :dry, 0)) }
    person = if each(false, true) { ann } else { bo }
    person.open_tab("/fairs/{id}/list").run_random_steps(40)
  })
}
