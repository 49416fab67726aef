// When a last free time is written with its year.
import test_tabs { css }
import time
import server/scenarios { checkpoint, wait }
import ../share/values { When }
import ./main { play }
import ./moves { wet_monday }
import ./scene { Scene, calling, move, spring_fair }

with scenarios, test_tabs

fn utc(written: Str) -> When { time.parse("{written}:00Z") else panic("no such time") }

test "a time in the wrong year shows it on the list, the table, the outlook and the email" {
  play(() => {
    Scene { id, ann, cy, .. } = spring_fair()
    move(cy, id, "Outdoor stage", utc("2026-03-04T12:00"))
    tab = cy.open_tab("/fairs/{id}/list")
    expect tab.texts(css(".stakes")) == [
      "$900 · Free cancellation ended Wed, Mar 4, 2026, 12:00 PM",
      "$250 · Free to cancel until Thu, Mar 4, 12:00 PM",
    ]
    tab.click("Arrangements")
    expect tab.is_visible("Wed, Mar 4, 2026, 12:00 PM (passed)")
      and tab.is_visible("Thu, Mar 4, 12:00 PM")
    tab.click("Outlook")
    expect tab.texts(css(".when"))[0] == "1 Wed, Mar 4, 2026, 12:00 PM (passed)"
    expect tab.is_visible(
      "Since Wed, Mar 4, 2026, 12:00 PM, a call can cost more than the limit of $700."
    )
    expect tab.texts(css(".day"))[..3] == ["Wed 4 Mar", "361 days", "Mon 1 Mar"]

    since = checkpoint()
    ann.send(calling(id, :wet, 900))
    wait(10s)
    expect since.outgoing_calls("MAIL Cy@example.com")[0].body
      .lines()
      .has("  Free cancellation ended Wed, Mar 4, 2026, 7:00 AM EST")
  })
}

test "the year appears just past 180 days from the opening, on either side" {
  play(() => {
    Scene { id, cy, .. } = wet_monday()
    tab = cy.open_tab("/fairs/{id}/list")
    for (typed, shown) in [
      ("2028-03-05T12:00", "Free to cancel until Sun, Mar 5, 2028, 12:00 PM"),
      ("2027-09-02T10:00", "Free to cancel until Thu, Sep 2, 10:00 AM"),
      ("2027-09-02T10:01", "Free to cancel until Thu, Sep 2, 2027, 10:01 AM"),
      ("2026-09-07T10:00", "Free cancellation ended Mon, Sep 7, 10:00 AM"),
      ("2026-09-07T09:59", "Free cancellation ended Mon, Sep 7, 2026, 9:59 AM"),
    ] {
      move(cy, id, "Outdoor stage", utc(typed))
      wait(3s)
      expect tab.texts(css("#to-cancel .stakes")) == ["$900 · {shown}"]
    }
  })
}
