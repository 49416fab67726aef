import test_tabs { css, open_tab }
import server/private_rows { Private }
import server/scenarios
import ./account { join_by_form, joined }
import ./ledger_page { totals }
import ./main { play }
import ./crew
import ./scene {
  Scene, arrange, calling, delete_fair, entry, link_code, march, own_id, set_currency, spring_fair,
  tick, wait_until,
}
import ./turnover

with scenarios, test_tabs

test "someone starts a fair, which only they can see" {
  play(() => {
    tab = open_tab("/")
    join_by_form(tab, "ann")
    expect tab.is_visible("No fairs yet")
    tab.click("Plan a fair")
    tab.type("Name of the fair", "Spring Fair")
    tab.type("Opens", "2027-03-06T10:00")
    tab.click("Start planning")
    tab.click("The Rain Plan")
    expect tab.texts(css(".fair-card h2")) == ["Spring Fair"]
    expect joined("bo").send(Server.fairs.mine()).is_empty()
  })
}

test "a sign-out clears every tab" {
  play(() => {
    tab = open_tab("/")
    join_by_form(tab, "ann")
    other = open_tab("/")
    other.click("Your account")
    other.click("Sign out")
    expect tab.is_visible("Sign in") and not tab.is_visible("Plan a fair")
  })
}

test "a new limit changes the advice" {
  play(() => {
    Scene { id, ann, .. } = spring_fair()
    tab = ann.open_tab("/fairs/{id}/settings")
    tab.type("The most you're willing to lose by waiting (optional)", "599.99")
    tab.click("Save")
    tab.click("Outlook")
    expect tab.is_visible("To be sure of losing no more than $599.99, call by Tue, Mar 2, 5:00 PM.")
  })
}

test "only the organizer changes or deletes a fair, and a change leaves the call alone" {
  play(() => {
    Scene { id, ann, bo, .. } = spring_fair()
    details = bo.send(Server.fairs.one(id)).details
    moving = Server.fairs.update(id, Edit.of(details, Details { ..details, place: "The barn" }))
    expect bo.send(moving) fails e and e.kind is :forbidden
    expect bo.send(Server.fairs.delete(id, Seen.of(details))) fails e and e.kind is :forbidden
    expect bo.open_tab("/fairs/{id}/settings")
      .is_visible("Only Ann, the organizer, can change this fair.")

    ann.send(calling(id, :wet, 0))
    _ = ann.send(moving)
    expect bo.send(Server.fairs.one(id)).call?.weather == :wet
  })
}

test "the settings warn about a new currency, and only save it before the call" {
  play(() => {
    Scene { id, ann, .. } = spring_fair()
    is_called = each(false, true)
    if is_called { ann.send(calling(id, :wet, 0)) }
    tab = ann.open_tab("/fairs/{id}/settings")
    tab.type("Currency", "Euros")
    expect tab.has_text(css("form"), if is_called { "was made in USD" } else { "aren't converted" })
    tab.click("Save")
    expect (ann.send(Server.fairs.one(id)).details.currency is :usd) == is_called
  })
}

test "deleting a fair takes it from the whole crew, and ends its link" {
  play(() => {
    Scene { id, ann, bo, .. } = spring_fair()
    if each(false, true) {
      ann.send(calling(id, :wet, 0))
      for title in ["Ice cream van", "Outdoor stage"] { tick(ann, id, title, :canceled) }
    }

    (code, tab) = (link_code(ann, id), ann.open_tab("/fairs/{id}/settings"))
    tab.click("Delete this fair")
    tab.click("Delete it")
    expect tab.is_visible("No fairs yet") and bo.send(Server.fairs.mine()).is_empty()
    expect bo.send(Server.crew.join(id, code, "Food")) fails e and e.kind is :not_found
  })
}

test "a called fair isn't deleted while canceling could save money, even from an old screen" {
  play(() => {
    Scene { id, ann, bo, .. } = spring_fair()
    tab = ann.open_tab("/fairs/{id}/settings")
    tab.click("Delete this fair")
    ann.send(calling(id, :wet, 0))
    tab.click("Delete it")
    expect tab.is_visible(
      "This fair can't be deleted yet. Canceling 2 arrangements in time would still save $1,050."
    )
    tab.close()

    tick(bo, id, "Ice cream van", :canceled)
    expect delete_fair(ann, id) fails e
      and e.message.ends_with("1 arrangement in time would still save $900.")
    wait_until(march(4, 12) - 1s)
    expect delete_fair(ann, id) fails e
      and e.message.ends_with("1 arrangement in time would still save $900.")
    scenarios.wait(2s)
    delete_fair(ann, id)
    expect bo.send(Server.fairs.mine()).is_empty()
  })
}

test "in pounds, a refused charge, a refused delete and the totals show pence only if there are any" {
  play(() => {
    Scene { id, ann, bo, .. } = spring_fair()
    set_currency(ann, id, :gbp)
    ann.send(calling(id, :dry, 0, currency: :gbp))
    tab = bo.open_tab("/fairs/{id}/list")
    tab.click("Mark canceled: Soup urns")
    tab.click("Correct charge: Soup urns")
    tab.type("What the supplier charged", "41")
    tab.click("Save")
    expect tab.texts(css(".field-error")) == ["Enter a charge from zero to £40.50."]
    expect delete_fair(ann, id) fails e
      and e.message
        == "This fair can't be deleted yet. Canceling 2 arrangements in time would still save £850."
    expect totals(ann.open_tab("/fairs/{id}")) == ["£40.50", "£850", "£0"]
  })
}

// A scene's request takes a few milliseconds, so it can't be timed this closely.
test "at the very moment of a last free time, a delete is still refused" {
  last = march(4, 12)
  var db = State {}
  details = Details { name: "Spring Fair", opens: march(6, 10), currency: :gbp }
  call = WeatherCall { weather: :wet, at: march(1, 9) }
  db.fairs.put("fair", state.Fair { details, organizer_id: "ann", call })
  db.crew.put(("fair", "ann"), Member { part: "Stage" })
  stage = state.Arrangement {
    details: entry("ann", "Stage", :dry, 900.50, last),
    status: :confirmed,
  }

  db.arrangements.put(("fair", "stage"), Private("fair", stage))
  ann = access.viewer_by_id(db, "ann", "fair") else panic("she's on the crew")
  expect check_nothing_to_save(db, ann, last) fails e and e.message.ends_with("save £900.50.")
  check_nothing_to_save(db, ann, last + 1us)
}

test "what costs nothing, is canceled or is in another fair doesn't stop a delete" {
  play(() => {
    Scene { id, ann, bo, .. } = spring_fair()
    other = ann.send(Server.fairs.start("UTC", Details { name: "Fete", opens: march(9, 10) }))
    arrange(ann, other, "Parasols", :dry, 70, march(8, 9))
    ann.send(calling(other, :wet, 0))
    arrange(bo, id, "Bunting", :dry, 0, march(5, 12))
    ann.send(calling(id, :wet, 0))
    for title in ["Ice cream van", "Outdoor stage"] { tick(ann, id, title, :canceled) }
    delete_fair(ann, id)
    expect bo.send(Server.fairs.mine()).is_empty()
  })
}

test "fairs that are over are listed after those to come" {
  play(() => {
    ann = joined("ann")
    for day in [20, 2, 6] {
      _ = ann.send(Server.fairs.start("UTC", Details { name: "Fair", opens: march(day, 10) }))
    }

    scenarios.wait(72h)
    expect ann.send(Server.fairs.mine()).map(fair => fair.details.opens)
      == [march(6, 10), march(20, 10), march(2, 10)]
  })
}

test "one person organizes up to 100 fairs, whether they start them or are handed them" {
  play(() => {
    Scene { id, ann, bo, .. } = spring_fair()
    details = Details { name: "Market", opens: march(6, 10) }
    starting = Server.fairs.start("UTC", details)
    handing_over = Server.turnover.hand_over(id, own_id(bo, id))
    markets = List.filled_by(100, _ => bo.send(starting))
    expect bo.send(starting) fails e and e.message.contains("up to 100 fairs")
    expect ann.send(handing_over) fails e and e.message.contains("up to 100 fairs")

    // The limit stops nobody else, and no call. Deleting a fair makes room.
    _ = ann.send(starting)
    bo.send(calling(markets[0], :wet, 0))
    bo.send(Server.fairs.delete(markets[0], Seen.of(details)))
    ann.send(handing_over)
  })
}

test "one account makes up to 5,000 changes in a day" {
  set_time_limit(5m)
  play(() => {
    (ann, mal) = (joined("Ann"), joined("Mal"))
    starting = Server.fairs.start("UTC", Details { name: "Fair", opens: march(6, 10) })
    changing = Server.crew.replace_link(mal.send(starting))
    for _ in 1..5_000 { mal.send(changing) }
    expect mal.post_call(changing).status() == 429
    _ = ann.send(starting)
    scenarios.wait(25h)
    mal.send(changing)
  })
}
