// The email that says that someone's list has changed.
import test_tabs { css }
import server/scenarios { Checkpoint, checkpoint, kill, start, wait }
import ./main { play }
import ./scene { Scene, arrange, calling, find, give, march, revise, spring_fair, tick }

with scenarios

// Ann has called it wet, and the call's emails have gone.
fn wet_fair() -> Scene {
  fair = spring_fair()
  fair.ann.send(calling(fair.id, :wet, 0))
  wait(10s)
  fair
}

// The lines of each such email to this person.
fn changes_mailed_to(name: Str, since: Checkpoint) -> List<List<Text>> {
  since.outgoing_calls("MAIL {name}@example.com")
    .filter(mail => mail.header("Subject") == "Your list has changed")
    .map(mail => mail.body.lines().map(line => Text(line)))
}

// How many Ann, Bo and Cy have had, five minutes from now.
fn counts_in_five_minutes(since: Checkpoint) -> List<Int> {
  wait(5m)
  ["Ann", "Bo", "Cy"].map(name => changes_mailed_to(name, since).size)
}

test "someone who's given an arrangement after the call is emailed, even if the server restarts" {
  play(() => {
    Scene { id, ann, bo, .. } = wet_fair()
    since = checkpoint()
    give(ann, id, "Outdoor stage", bo)
    kill()
    start([])
    expect counts_in_five_minutes(since) == [0, 1, 0] and since.outgoing_calls("MAIL").size == 1
    expect changes_mailed_to("Bo", since)[0] == [
      "Spring Fair is going ahead with the wet plan.",
      "",
      "To cancel:",
      "- Ice cream van, 150.00 USD",
      "  Free to cancel until Wed, Mar 3, 7:00 AM EST",
      "- Outdoor stage, 900.00 USD",
      "  Free to cancel until Thu, Mar 4, 7:00 AM EST",
      "",
      "To confirm:",
      "- Marquee, 600.00 USD",
      "- Soup urns, 40.50 USD",
      "",
      "Tick them off at https://app.example/fairs/{id}/list",
    ]
  })
}

test "nobody is emailed for their own act, for what's done, or before the call" {
  play(() => {
    Scene { id, ann, bo, cy } = spring_fair()
    since = checkpoint()
    give(ann, id, "Soup urns", cy)
    ann.send(calling(id, :wet, 0))
    wait(10s)
    give(ann, id, "Village hall", ann)
    revise(ann, id, "Marquee", details => { details.contact = "555 0100" })
    arrange(bo, id, "Umbrellas", :wet, 30, march(5, 12))
    tick(cy, id, "Outdoor stage", :canceled)
    give(ann, id, "Outdoor stage", bo)
    expect counts_in_five_minutes(since) == [0, 0, 0]

    tick(ann, id, "Outdoor stage", :held)
    expect counts_in_five_minutes(since) == [0, 1, 0]
    expect changes_mailed_to("Bo", since)[0].has("- Outdoor stage, 900.00 USD")
  })
}

test "a form that was opened before a confirmation undoes it too, and its owner is emailed"
    with test_tabs {
  play(() => {
    Scene { id, ann, bo, .. } = wet_fair()
    (since, tab) = (checkpoint(), ann.open_tab("/fairs/{id}/arrangements"))
    tab.click("Edit Marquee")
    tick(bo, id, "Marquee", :confirmed)
    tab.type("Cost", "750")
    if each(false, true) {
      wait(3s)
      expect tab.has_text(css("dialog"), "undoes its confirmation")
    }

    tab.click("Save")
    expect find(bo, id, "Marquee").status is :held
    tab.click("Outlook")
    expect tab.texts(css(".sum dd")) == ["$0"]
    tab.close()
    expect counts_in_five_minutes(since) == [0, 1, 0]
    expect changes_mailed_to("Bo", since)[0][6..8] == ["To confirm:", "- Marquee, 750.00 USD"]
  })
}
