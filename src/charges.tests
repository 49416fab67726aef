// What's recorded when something is canceled, and correcting its charge.
import test_tabs { css }
import server/scenarios { TestClient, kill, start }
import ./main { play }
import ./scene { Scene, calling, find, give, march, own_id, revise, spring_fair, tick, wait_until }
import ./turnover

with scenarios, test_tabs

// What this person's list says about its cancellations.
fn records_of(person: TestClient, fair_id: Str) -> List<Text> {
  tab = person.open_tab("/fairs/{fair_id}/list")
  records = tab.texts(css(".record"))
  tab.close()
  records
}

test "one tap records who canceled it, when, and a charge of nothing or its whole cost" {
  play(() => {
    Scene { id, ann, bo, cy } = spring_fair()
    wait_until(march(4, 11))
    ann.send(calling(id, :wet, 150))
    wait_until(march(4, 11) + 30m)
    tab = cy.open_tab("/fairs/{id}/list")
    expect tab.count(css(".record")) == 0
    tab.click("Mark canceled: Outdoor stage")
    expect tab.texts(css(".record")) == ["Canceled by Cy on Thu, Mar 4, 11:30 AM", "Charge: $0"]
    tick(bo, id, "Ice cream van", :canceled)
    kill()
    start([])
    expect records_of(bo, id) == ["Canceled by Bo on Thu, Mar 4, 11:30 AM", "Charge: $150"]
  })
}

test "the record lasts through edits, a repeated tick and its maker's leaving, until an undo" {
  play(() => {
    Scene { id, ann, bo, cy } = spring_fair()
    ann.send(calling(id, :wet, 0))
    tick(cy, id, "Outdoor stage", :canceled)
    wait_until(march(4, 13))
    tick(ann, id, "Outdoor stage", :canceled)
    revise(ann, id, "Outdoor stage", details => { details.title = "Main stage" })
    ann.send(Server.turnover.remove(id, own_id(cy, id)))
    give(ann, id, "Main stage", bo)
    expect records_of(bo, id) == ["Canceled by Cy on Mon, Mar 1, 9:00 AM", "Charge: $0"]

    tick(ann, id, "Main stage", :held)
    expect records_of(bo, id).is_empty()
    tick(ann, id, "Main stage", :canceled)
    expect records_of(bo, id) == ["Canceled by Ann on Thu, Mar 4, 1:00 PM", "Charge: $900"]
  })
}
