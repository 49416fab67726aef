// What's recorded when something is canceled, and correcting its charge.
import calls { Seen }
import tasks
import test_tabs { css }
import server/scenarios { TestClient, checkpoint, wait }
import ../share/values { Money }
import ./account { joined }
import ./inbox { emails_to }
import ./lists
import ./main { play }
import ./scene {
  Scene, calling, correct, find, give, march, own_id, priced, restart, revise, spring_fair, tick,
  wait_until, wet_fair,
}
import ./turnover

with scenarios, test_tabs

// What this person's list says about its cancellations.
fn records_of(person: TestClient, fair_id: Str) -> List<Text> {
  tab = person.open_tab("/fairs/{fair_id}/list")
  records = tab.texts(css(".record"))
  tab.close()
  records
}

test "one tap records who canceled it, when, and a charge of nothing or its whole cost" {
  play(() => {
    Scene { id, ann, bo, cy } = spring_fair()
    wait_until(march(4, 11))
    ann.send(calling(id, :wet, 150))
    wait_until(march(4, 11) + 30m)
    tab = cy.open_tab("/fairs/{id}/list")
    expect tab.count(css(".record")) == 0
    tab.click("Mark canceled: Outdoor stage")
    expect tab.texts(css(".record")) == ["Canceled by Cy on Thu, Mar 4, 11:30 AM", "Charge: $0"]
    tick(bo, id, "Ice cream van", :canceled)
    restart()
    expect records_of(bo, id) == ["Canceled by Bo on Thu, Mar 4, 11:30 AM", "Charge: $150"]
  })
}

test "the record lasts through edits, a repeated tick and its maker's leaving, until an undo" {
  play(() => {
    Scene { id, ann, bo, cy } = wet_fair()
    tick(cy, id, "Outdoor stage", :canceled)
    wait_until(march(4, 13))
    tick(ann, id, "Outdoor stage", :canceled)
    revise(ann, id, "Outdoor stage", details => { details.title = "Main stage" })
    ann.send(Server.turnover.remove(id, own_id(cy, id)))
    give(ann, id, "Main stage", bo)
    expect records_of(bo, id) == ["Canceled by Cy on Mon, Mar 1, 9:00 AM", "Charge: $0"]

    tick(ann, id, "Main stage", :held)
    expect records_of(bo, id).is_empty()
    tick(ann, id, "Main stage", :canceled)
    expect records_of(bo, id) == ["Canceled by Ann on Thu, Mar 4, 1:00 PM", "Charge: $900"]
  })
}

// ## Corrections

test "a correction changes only the charge, sends no email, and is refused unless it fits" {
  play(() => {
    Scene { id, ann, bo, cy } = wet_fair(until: march(5, 9))
    (mal, since) = (joined("Mal"), checkpoint())
    tab = cy.open_tab("/fairs/{id}/list")
    tab.click("Mark canceled: Outdoor stage")
    expect tab.texts(css(".record")) == ["Canceled by Cy on Fri, Mar 5, 9:00 AM", "Charge: $900"]
    tab.click("Correct charge: Outdoor stage")
    for typed in ["-0.01", "900.01"] {
      tab.type("What the supplier charged", typed)
      tab.click("Save")
      expect tab.texts(css(".field-error")) == ["Enter a charge from zero to $900."]
    }

    tab.type("What the supplier charged", "0")
    tab.click("Save")
    expect tab.texts(css(".record")) == ["Canceled by Cy on Fri, Mar 5, 9:00 AM", "Charge: $0"]
    tab.close()

    expect correct(bo, id, "Outdoor stage", 5) fails e and e.kind is :forbidden
    prying = Server.lists.correct_charge(id, Seen.of(find(cy, id, "Outdoor stage")), 5)
    expect mal.send(prying) fails e and e.kind is :not_found
    for title in ["Ice cream van", "Village hall"] {
      expect correct(ann, id, title, 0) fails e and e.message.contains("isn't marked as canceled")
    }

    correct(ann, id, "Outdoor stage", 900)
    wait(1h)
    correct(ann, id, "Outdoor stage", 550)
    wait(5m)
    expect since.outgoing_calls("MAIL").is_empty()
    onlooker = bo.open_tab("/fairs/{id}/crew/{own_id(cy, id)}")
    expect onlooker.texts(css(".record"))
      == ["Canceled by Cy on Fri, Mar 5, 9:00 AM", "Charge: $550"]
    expect not onlooker.is_visible("Correct charge: Outdoor stage")
  })
}

test "a correction that was begun before an undo is refused, and the next tick starts afresh" {
  play(() => {
    Scene { id, ann, bo, cy } = wet_fair()
    tick(cy, id, "Outdoor stage", :canceled)
    correct(cy, id, "Outdoor stage", 25)
    revise(ann, id, "Outdoor stage", details => { details.title = "Main stage" })
    give(ann, id, "Main stage", bo)
    wait(10s)
    (since, tab) = (checkpoint(), bo.open_tab("/fairs/{id}/list"))
    expect tab.texts(css(".record")) == ["Canceled by Cy on Mon, Mar 1, 9:00 AM", "Charge: $25"]
    tab.click("Correct charge: Main stage")
    tab.type("What the supplier charged", "30")
    tick(ann, id, "Main stage", :held)
    wait(each(0s, 3s))
    tab.click("Save")
    expect tab.has_text(css("dialog"), "changed")
    wait(3s)
    tab.click("Save")
    expect tab.has_text(
      css("dialog"),
      "“Main stage” isn't marked as canceled, so it has no charge.",
    )
    tab.close()
    expect emails_to("Bo", since).map(mail => mail.header("Subject")) == ["Your list has changed"]

    wait_until(march(4, 13))
    tick(ann, id, "Main stage", :canceled)
    expect records_of(bo, id) == ["Canceled by Ann on Thu, Mar 4, 1:00 PM", "Charge: $900"]
  })
}

test "a change that reached the row before its dialog opened stops the first save" {
  play(() => {
    Scene { id, ann, cy, .. } = wet_fair()
    tick(cy, id, "Outdoor stage", :canceled)
    tab = cy.open_tab("/fairs/{id}/list")
    tab.click("Correct charge: Outdoor stage")
    tab.click("Close")
    correct(ann, id, "Outdoor stage", 25)
    wait(3s)
    tab.click("Correct charge: Outdoor stage")
    tab.type("What the supplier charged", "30")
    tab.click("Save")
    expect tab.has_text(css("dialog"), "changed")
    expect find(cy, id, "Outdoor stage").cancellation?.charge == 25
    tab.click("Save")
    expect find(cy, id, "Outdoor stage").cancellation?.charge == 30
    expect tab.count(css("dialog")) == 0
  })
}

test "a correction or an undo is refused after any change that it hasn't seen" {
  play(() => {
    Scene { id, ann, cy, .. } = wet_fair()
    tick(cy, id, "Outdoor stage", :canceled)
    seen = Seen.of(find(cy, id, "Outdoor stage"))
    match each("corrected", "edited", "marked again") {
      "corrected" => correct(ann, id, "Outdoor stage", 25)
      "edited" => revise(ann, id, "Outdoor stage", details => { details.contact = "555 0100" })
      else => {
        tick(cy, id, "Outdoor stage", :held)
        tick(cy, id, "Outdoor stage", :canceled)
      }
    }

    expect cy.send(Server.lists.correct_charge(id, seen, 5)) fails e
      and e.code == "changed_elsewhere"
    expect cy.send(Server.lists.mark(id, priced(seen.value), :held)) fails e
      and e.code == "changed_elsewhere"
  })
}

test "of two corrections at once, just the one that's saved is accepted" {
  play(() => {
    Scene { id, ann, cy, .. } = wet_fair()
    tick(cy, id, "Outdoor stage", :canceled)
    (seen, people) = (Seen.of(find(cy, id, "Outdoor stage")), [copy ann, cy])
    charges: List<Money> = [25, 37.50]
    replies = simulate(only: [], () => {
      tasks.map_index(
        2,
        i => people[i].post_call(Server.lists.correct_charge(id, seen, charges[i])),
      )
    })

    saved = find(ann, id, "Outdoor stage").cancellation?.charge else panic("it's canceled")
    expect charges.has(saved)
    for i, reply in replies { expect (reply.status() == 200) == (saved == charges[i]) }
  })
}
