// Moving a losing arrangement's last free time after the call.
import calls { Edit }
import tasks
import test_tabs { css }
import server/scenarios { wait }
import ./arrangements
import ./costs
import ./ledger_page { explanation, totals }
import ./lists
import ./main { play }
import ./scene {
  Scene, calling, delete_fair, find, march, move, priced, restart, revise, spring_fair, tick,
  wait_until, wet_fair,
}

with scenarios, test_tabs

test "the list, the staircase, the ledger and the charge all go by a new time" {
  play(() => {
    Scene { id, cy, .. } = wet_fair()
    remark = "Its steps follow the times that have moved since. The cost of the call doesn't."
    tab = cy.open_tab("/fairs/{id}")
    expect not tab.is_visible(remark)
    tab.visit("/fairs/{id}/arrangements")
    tab.click("Edit Outdoor stage")
    tab.type("Free to cancel until", "2027-03-05T12:00")
    tab.click("Save")
    tab.visit("/fairs/{id}/list")
    expect tab.texts(css("#to-cancel .stakes"))
      == ["$900 · Free to cancel until Fri, Mar 5, 12:00 PM"]
    tab.visit("/fairs/{id}")
    expect tab.is_visible(remark)
      and tab.texts(css(".when, .stake"))[4..8] == [
        "3 Thu, Mar 4, 12:00 PM",
        "Village hall, $250",
        "4 Fri, Mar 5, 12:00 PM",
        "Outdoor stage, $900",
      ]
    expect tab.texts(css("td:nth-child(3)")) == ["$0", "$150", "$150", "$1,050", "$1,050"]
    tab.close()

    wait_until(march(4, 13))
    outlook = cy.open_tab("/fairs/{id}")
    expect totals(outlook) == ["$0", "$900", "$150"]
    tick(cy, id, "Outdoor stage", :canceled)
    expect find(cy, id, "Outdoor stage").cancellation?.charge == 0
    expect totals(outlook) == ["$900", "$0", "$150"]
  })
}

test "what was lost since the call is still to save once its time moves, on an open outlook too" {
  play(() => {
    Scene { id, ann, bo, .. } = wet_fair(until: march(3, 15))
    left_open = ann.open_tab("/fairs/{id}")
    expect totals(left_open) == ["$0", "$900", "$150"]
    move(bo, id, "Ice cream van", march(5, 12))
    expect totals(left_open) == ["$0", "$1,050", "$0"]
    expect explanation(left_open) == "Cost of the call | $0 | Lost | $0"
  })
}

test "what's on the bill stays there when its time moves, and the ledger explains the difference" {
  play(() => {
    Scene { id, ann, bo, .. } = spring_fair()
    wait_until(march(3, 13))
    ann.send(calling(id, :wet, 150))
    move(bo, id, "Ice cream van", march(5, 12))
    move(bo, id, "Ice cream van", march(3, 13) + 1m)
    restart()
    tab = ann.open_tab("/fairs/{id}")
    expect totals(tab) == ["$0", "$1,050", "$0"]
    expect explanation(tab)
      == "Cost of the call | $150 | Free to cancel again | − $150 | "
        + "Ice cream van | Bo · Not canceled | $150 | Lost | $0"

    is_canceled = each(false, true)
    if is_canceled { tick(bo, id, "Ice cream van", :canceled) }
    wait(1m)
    expect totals(tab) == if is_canceled { ["$150", "$900", "$0"] } else { ["$0", "$900", "$150"] }
    expect explanation(tab)
      == if is_canceled {
        "Cost of the call | $150 | Refunded | − $150 | Ice cream van | Bo · Canceled | $150 | Lost | $0"
      } else {
        "Cost of the call | $150 | Lost | $150"
      }

    expect tab.texts(css(".bill dt, .bill dd"))
      == ["Ice cream van", "$150", "Cost of the call", "$150"]
  })
}

test "a time that moves to before the call is lost since the call, and isn't added to the bill" {
  play(() => {
    Scene { id, ann, bo, .. } = wet_fair()
    move(bo, id, "Ice cream van", march(1, 8))
    tab = ann.open_tab("/fairs/{id}")
    expect totals(tab) == ["$0", "$900", "$150"]
    expect explanation(tab)
      == "Cost of the call | $0 | Lost since the call | + $150 | "
        + "Ice cream van | Bo · Not canceled | $150 | Lost | $150"
    expect tab.texts(css(".bill dt, .bill dd")) == ["Cost of the call", "$0"]
    expect tab.texts(css(".when"))[0] == "1 Mon, Mar 1, 8:00 AM (before the call)"
  })
}

test "a time that's changed before the call counts in its cost" {
  play(() => {
    Scene { id, ann, bo, .. } = spring_fair()
    move(bo, id, "Ice cream van", march(1, 8))
    ann.send(calling(id, :wet, 150))
    expect ann.open_tab("/fairs/{id}").texts(css(".sum dd")) == ["$150"]
  })
}

test "a refused delete goes by the new time" {
  play(() => {
    Scene { id, ann, cy, .. } = wet_fair(until: march(5, 9))
    move(cy, id, "Outdoor stage", march(5, 17))
    wait_until(march(5, 16))
    expect delete_fair(ann, id) fails e
      and e.message.contains("Canceling 1 arrangement in time would still save $900.")
    wait_until(march(5, 17) + 1m)
    delete_fair(ann, id)
  })
}

// ## Refusals

test "what's canceled can't be moved until that's undone, even from a form that was open" {
  play(() => {
    Scene { id, ann, bo, .. } = wet_fair()
    refusal = "“Ice cream van” is marked as canceled, so its last free time can't be changed. To change what the supplier charged, use “Correct charge” on its list."
    tab = ann.open_tab("/fairs/{id}/arrangements")
    tab.click("Edit Ice cream van")
    tick(bo, id, "Ice cream van", :canceled)
    van = find(bo, id, "Ice cream van")
    wait(each(0s, 3s))
    tab.type("Free to cancel until", "2027-03-05T12:00")
    tab.type("Who to contact", "555 0100")
    tab.click("Save")
    expect tab.has_text(css("dialog"), refusal)
    expect move(bo, id, "Ice cream van", march(5, 12)) fails e and e.message == refusal
    expect find(bo, id, "Ice cream van") == van

    tick(bo, id, "Ice cream van", :held)
    move(bo, id, "Ice cream van", march(5, 12))
    expect find(bo, id, "Ice cream van").details.terms.free_until == march(5, 12)
  })
}

test "only its owner or the organizer moves a time, and never along with a new cost or plan" {
  play(() => {
    Scene { id, bo, cy, .. } = wet_fair()
    stage = find(cy, id, "Outdoor stage")
    expect move(bo, id, "Outdoor stage", march(5, 12)) fails e
      and e.message == "Only Cy or the organizer can change that."
    for free_until in [march(4, 12), march(5, 12)] {
      for terms in [
        costs.Terms { need: :dry, cost: 899, free_until },
        costs.Terms { need: :wet, cost: 900, free_until },
        costs.Terms { need: :both, cost: 900, free_until },
      ] {
        expect revise(cy, id, "Outdoor stage", details => { details.terms = terms }) fails e
          and e.message
            == "The weather has been called, and the dry plan is closed. Nothing can join it or leave it, and its costs stay as they were."
      }
    }

    expect find(cy, id, "Outdoor stage") == stage
  })
}

test "renaming something in the form leaves its time alone, even if that has seconds" {
  play(() => {
    Scene { id, ann, bo, .. } = spring_fair()
    move(bo, id, "Ice cream van", march(3, 12) + 1.5s)
    ann.send(calling(id, :wet, 0))
    tab = bo.open_tab("/fairs/{id}/arrangements")
    tab.click("Edit Ice cream van")
    tab.type("What is it?", "Van")
    tab.click("Save")
    expect find(bo, id, "Van").moves is none
  })
}

test "of a move and a tick at once, just the one that's saved is accepted" {
  play(() => {
    Scene { id, ann, bo, .. } = wet_fair()
    van = find(bo, id, "Ice cream van")
    var later = copy van.details
    later.terms.free_until = march(5, 12)
    replies = simulate(only: [], () => {
      tasks.map_index(2, i => if i == 0 {
        ann.post_call(Server.arrangements.update(id, van.id, Edit.of(van.details, later)))
      } else {
        bo.post_call(Server.lists.mark(id, priced(van), :canceled))
      })
    })

    saved = find(bo, id, "Ice cream van")
    outcomes = [saved.details == later, saved.status == :canceled]
    expect outcomes[0] != outcomes[1] and replies.map(it => it.status() == 200) == outcomes
  })
}
