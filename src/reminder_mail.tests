// What a reminder says, and its delivery.
import server/scenarios { checkpoint, wait }
import ./main { play }
import ./scene { Scene, arrange, calling, march, revise, spring_fair, wait_until }

with scenarios

test "a reminder gives each arrangement as the call's email does, and who looks after it" {
  play(() => {
    Scene { id, ann, bo, .. } = spring_fair()
    revise(bo, id, "Ice cream van", details => { details.contact = "555\n0100" })
    arrange(ann, id, "Parasols", :dry, 40.50, march(3, 12))
    ann.send(calling(id, :wet, 0))
    wait_until(march(3, 9))
    since = checkpoint()
    wait(65m)
    [to_ann] = since.outgoing_calls("MAIL Ann@example.com") else panic("she gets one")
    expect to_ann.body.lines() == [
      "Time is running out to cancel what Spring Fair no longer needs.",
      "",
      "To cancel:",
      "- Ice cream van, 150.00 USD",
      "  555 0100",
      "  Free to cancel until Wed, Mar 3, 7:00 AM EST",
      "  Looked after by Bo",
      "- Parasols, 40.50 USD",
      "  Free to cancel until Wed, Mar 3, 7:00 AM EST",
      "  Looked after by Ann",
      "",
      "Tick them off at https://app.example/fairs/{id}",
    ]
    expect since.outgoing_calls("MAIL Bo@example.com")[0].contains("/fairs/{id}/list")
  })
}
