import test_tabs { css }
import server/scenarios { move_clock, wait }
import ./ledger_page { explanation, totals }
import ./main { play }
import ./scene {
  Scene, calling, correct, empty_fair, give, march, revise, spring_fair, tick, wait_until, wet_fair,
}

with scenarios, test_tabs

test "if nobody cancels, an open outlook follows the losses, and the call still costs nothing" {
  play(() => {
    Scene { id, ann, bo, .. } = spring_fair()
    expect bo.send(Server.ledger.of(id)) is none
    ann.send(calling(id, :wet, 0))
    wait_until(march(3, 12) - 10s)
    left_open = bo.open_tab("/fairs/{id}")
    expect left_open.texts(css(".totals dt")) == ["Saved", "Still to save", "Lost"]
    expect totals(left_open) == ["$0", "$1,050", "$0"]
    wait_until(march(3, 12) + 1s)
    expect bo.send(Server.ledger.of(id))?.lost == 15_000
    expect totals(left_open) == ["$0", "$900", "$150"]
    left_open.close()

    wait_until(march(5, 9))
    tab = bo.open_tab("/fairs/{id}")
    expect totals(tab) == ["$0", "$0", "$1,050", "That's above the limit of $700."]
    expect explanation(tab)
      == "Cost of the call | $0 | Lost since the call | + $1,050 | "
        + "Outdoor stage | Cy · Not canceled | $900 | Ice cream van | Bo · Not canceled | $150 | "
        + "Lost | $1,050"
    expect tab.texts(css(".bill dt, .bill dd")) == ["Cost of the call", "$0"]
  })
}

// A scene's request takes a few milliseconds, so it can't be timed this closely.
test "at the very moment of a last free time, the cost is still to save" {
  van = Arrangement { details: scene.entry("bo", "Van", :dry, 150, march(3, 12)) }
  call = WeatherCall { weather: :wet, at: march(1, 9) }
  expect split(van, call, march(3, 12)) == Split { still_to_save: 15_000 }
  expect split(van, call, march(3, 12) + 1us) == Split { lost: 15_000 }
}

test "a part refund comes off what's lost, and not off the call's bill" {
  play(() => {
    Scene { id, ann, bo, cy } = spring_fair()
    wait_until(march(4, 11))
    ann.send(calling(id, :wet, 150))
    wait(30m)
    tick(cy, id, "Outdoor stage", :canceled)
    tick(bo, id, "Ice cream van", :canceled)
    tab = cy.open_tab("/fairs/{id}")
    expect totals(tab) == ["$900", "$0", "$150"]
    expect explanation(tab) == "Cost of the call | $150 | Lost | $150"

    correct(bo, id, "Ice cream van", 37.50)
    expect totals(tab) == ["$1,012.50", "$0", "$37.50"]
    expect explanation(tab)
      == "Cost of the call | $150 | Refunded | − $112.50 | "
        + "Ice cream van | Bo · Canceled | $112.50 | Lost | $37.50"
    expect tab.texts(css(".bill dt, .bill dd"))
      == ["Ice cream van", "$150", "Cost of the call", "$150"]
  })
}

test "a late tick can be put right, and a loss that's just at the limit isn't above it" {
  play(() => {
    Scene { id, ann, cy, .. } = wet_fair(until: march(5, 9))
    tick(cy, id, "Outdoor stage", :canceled)
    correct(cy, id, "Outdoor stage", 0)
    tab = ann.open_tab("/fairs/{id}")
    expect totals(tab) == ["$900", "$0", "$150"]
    correct(ann, id, "Outdoor stage", 550)
    expect totals(tab) == ["$350", "$0", "$700"]
    correct(ann, id, "Outdoor stage", 550.01)
    expect totals(tab) == ["$349.99", "$0", "$700.01", "That's above the limit of $700."]
  })
}

test "a charge for canceling in time is lost since the call, until the tick is undone" {
  play(() => {
    Scene { id, ann, bo, cy } = wet_fair()
    tick(cy, id, "Outdoor stage", :canceled)
    correct(cy, id, "Outdoor stage", 25)
    revise(ann, id, "Outdoor stage", details => { details.title = "Main stage" })
    give(ann, id, "Main stage", bo)
    tab = ann.open_tab("/fairs/{id}")
    expect totals(tab) == ["$875", "$150", "$25"]
    expect explanation(tab)
      == "Cost of the call | $0 | Lost since the call | + $25 | "
        + "Main stage | Bo · Canceled | $25 | Lost | $25"
    tick(ann, id, "Main stage", :held)
    expect totals(tab) == ["$0", "$1,050", "$0"]
  })
}

test "the ledger appears with the call, even if the losing plan is empty" {
  play(() => {
    Scene { id, ann, .. } = empty_fair()
    tab = ann.open_tab("/fairs/{id}")
    expect totals(tab).is_empty()
    ann.send(calling(id, :wet, 0))
    expect totals(tab) == ["$0", "$0", "$0"]
  })
}

test "what's on the bill stays lost if the clock is set back" {
  play(() => {
    Scene { id, ann, .. } = spring_fair()
    wait_until(march(3, 12) + 1m)
    ann.send(calling(id, :wet, 150))
    move_clock(-5m)
    expect totals(ann.open_tab("/fairs/{id}")) == ["$0", "$900", "$150"]
  })
}
