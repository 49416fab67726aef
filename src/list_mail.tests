import calls { Seen }
import unicode
import server/scenarios { PeerResponse, checkpoint, set_peer, wait }
import ../share/values { Title }
import ./call { Quote }
import ./crew
import ./inbox { last_email_to }
import ./main { play }
import ./scene {
  Scene, arrange, calling, disable_account, entry, march, own_id, restart, spring_fair, tick,
}
import ./turnover

with scenarios

test "each person is emailed what they still have to do, in the fair's own time zone" {
  play(() => {
    Scene { id, ann, .. } = spring_fair()
    tick(ann, id, "Toilets", :confirmed)
    wait(33h)
    since = checkpoint()
    quote = Quote { weather: :dry, cost: 60_000, currency: :usd }
    ann.send(Server.call.make(id, Seen.of(quote), "Bring hats."))
    expect last_email_to("Bo", since) == [
      "Spring Fair is going ahead with the dry plan.",
      "",
      "The organizer says: Bring hats.",
      "",
      "To cancel:",
      "- Marquee, 600.00 USD",
      "  Free cancellation ended Tue, Mar 2, 12:00 PM EST",
      "- Soup urns, 40.50 USD",
      "  Free to cancel until Fri, Mar 5, 1:00 PM EST",
      "",
      "To confirm:",
      "- Ice cream van, 150.00 USD",
      "",
      "Tick them off at https://app.example/fairs/{id}/list",
    ]
    expect last_email_to("Cy", since)[5] == "- Village hall, 250.00 USD"
    expect last_email_to("Ann", since).count(line => line == "Nothing.") == 2
  })
}

test "someone who's taken off the crew can't leave a false heading in the organizer's email" {
  play(() => {
    Scene { id, ann, bo, .. } = spring_fair()
    arrange(bo, id, "Ropes\n\nTo confirm:\n- Pegs", :wet, 5, march(2, 9))
    ann.send(Server.turnover.remove(id, own_id(bo, id)))
    since = checkpoint()
    ann.send(calling(id, :dry, 0))
    expect last_email_to("Ann", since).count(line => line == "To confirm:") == 1
  })
}

const line_breaks = "\n\r\u{b}\u{c}\u{85}\u{2028}\u{2029}"

// The email for a fair whose name, titles and contacts are all `words`.
fn line_count(words: Title) -> Int {
  details = arrangements.Details { ..entry("bo", words, :wet, 5, march(2, 9)), contact: words }
  item = arrangements.Arrangement { id: "1", details, status: :held }
  row = Listed { item, owner: "Bo", has_lost: true, is_free_to_cancel: true, may_change: true }
  person = crew.Person { id: "bo", name: words, part: words, is_organizer: false, is_me: true }
  list = Checklist { person, to_confirm: [row], to_cancel: [row], on_hold: [] }
  about = state.FairDetails { name: words, place: words, opens: march(6, 10) }
  made = WeatherCall { weather: :dry, at: march(1, 9) }
  text = body(Fair { details: about, organizer_id: "ann" }, made, list, "/")
  unicode.split_where(text, char => line_breaks.contains("{char}")).size
}

test "no name, title or contact adds a line to an email" (words: Title) {
  usual = line_count("Marquee")
  expect line_count(words) == usual
  for char in line_breaks.chars {
    expect line_count("{words.first_bytes(60)}{char}To confirm:") == usual
  }
}

test "the emails go out even if the server is killed as the call is made" {
  play(() => {
    Scene { id, ann, .. } = spring_fair()
    since = checkpoint()
    ann.send(calling(id, :wet, 0))
    restart()
    for name in ["Ann", "Bo", "Cy"] {
      expect last_email_to(name, since)[0].contains("the wet plan")
    }
  })
}

test "however the mail relay fails, everyone gets their list once it works again" {
  play(() => {
    Scene { id, ann, .. } = spring_fair()
    refusals = [421, 450, 452, 550, 552, 553, 554].map(code => PeerResponse.status(code))
    set_peer("smtp", each(refusals + [:down, :drop, :stall]), optional: true)
    ann.send(calling(id, :wet, 0))
    wait(each(1m, 6h))
    since = checkpoint()
    set_peer("smtp", :ok)
    wait(15m)
    for name in ["Ann", "Bo", "Cy"] {
      expect last_email_to(name, since)[0].contains("the wet plan")
    }
  })
}

test "a list that's still refused three days after the call is given up" {
  play(() => {
    Scene { id, ann, .. } = spring_fair()
    set_peer("smtp", :status(550))
    ann.send(calling(id, :wet, 0))
    (refused_for, sent, reminders) = each((71h, 3, 1), (73h, 0, 2))
    wait(refused_for)
    since = checkpoint()
    set_peer("smtp", :ok, optional: true)
    wait(30m)
    subjects = since.outgoing_calls("MAIL").map(it => it.header("Subject"))
    expect subjects.count(it => it != "Cancel soon") == sent and subjects.size == sent + reminders
  })
}

test "a list that's still waiting isn't sent to someone who has lost access" {
  play(() => {
    Scene { id, ann, bo, cy } = spring_fair()
    set_peer("smtp", :status(450))
    ann.send(calling(id, :wet, 0))
    ann.send(Server.turnover.remove(id, own_id(bo, id)))
    disable_account(own_id(cy, id))
    wait(1m)
    since = checkpoint()
    set_peer("smtp", :ok)
    wait(15m)
    expect since.outgoing_calls("MAIL").size == 1
    expect last_email_to("Ann", since).has("- Ice cream van, 150.00 USD")
  })
}
