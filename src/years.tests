// When a last free time is written with its year.
import calls { Seen }
import test_tabs { BrowserTab, css }
import tzdata
import server/scenarios { checkpoint, wait }
import ./call
import ./inbox { emails_to }
import ./main { play }
import ./outlook
import ./scene {
  Scene, arrange, calling, change_fair, empty_fair, march, move, spring_fair, tick, utc, wet_fair,
}

with scenarios, test_tabs

test "a time in the wrong year shows it on the list, the table, the outlook and the email" {
  play(() => {
    Scene { id, ann, cy, .. } = spring_fair()
    move(cy, id, "Outdoor stage", utc("2026-03-04T12:00"))
    tab = cy.open_tab("/fairs/{id}/list")
    expect tab.texts(css(".stakes")) == [
      "$900 · Free cancellation ended Wed, Mar 4, 2026, 12:00 PM",
      "$250 · Free to cancel until Thu, Mar 4, 12:00 PM",
    ]
    tab.click("Arrangements")
    expect tab.is_visible("Wed, Mar 4, 2026, 12:00 PM (passed)")
      and tab.is_visible("Thu, Mar 4, 12:00 PM")
    tab.click("Outlook")
    expect tab.texts(css(".when"))[0] == "1 Wed, Mar 4, 2026, 12:00 PM (passed)"
    expect tab.is_visible(
      "Since Wed, Mar 4, 2026, 12:00 PM, a call can cost more than the limit of $700."
    )
    expect tab.texts(css(".day"))[..3] == ["Wed 4 Mar", "361 days", "Mon 1 Mar"]

    since = checkpoint()
    ann.send(calling(id, :wet, 900))
    wait(10s)
    expect emails_to("Cy", since)[0].body
      .lines()
      .has("  Free cancellation ended Wed, Mar 4, 2026, 7:00 AM EST")
  })
}

test "the year appears just past 180 days from the opening, on either side" {
  play(() => {
    Scene { id, cy, .. } = wet_fair()
    tab = cy.open_tab("/fairs/{id}/list")
    for (typed, shown) in [
      ("2028-03-05T12:00", "Free to cancel until Sun, Mar 5, 2028, 12:00 PM"),
      ("2027-09-02T10:00", "Free to cancel until Thu, Sep 2, 10:00 AM"),
      ("2027-09-02T10:01", "Free to cancel until Thu, Sep 2, 2027, 10:01 AM"),
      ("2026-09-07T10:00", "Free cancellation ended Mon, Sep 7, 10:00 AM"),
      ("2026-09-07T09:59", "Free cancellation ended Mon, Sep 7, 2026, 9:59 AM"),
    ] {
      move(cy, id, "Outdoor stage", utc(typed))
      wait(3s)
      expect tab.texts(css("#to-cancel .stakes")) == ["$900 · {shown}"]
    }

    tick(cy, id, "Outdoor stage", :canceled)
    wait(3s)
    tab.click("Undo Outdoor stage")
    expect tab.has_text(css("dialog"), "its last free time, Mon, Sep 7, 2026, 9:59 AM,")
  })
}

test "an open list gains a year when the fair's opening moves away" {
  play(() => {
    Scene { id, ann, bo, .. } = spring_fair()
    tab = bo.open_tab("/fairs/{id}/list")
    change_fair(ann, id, details => { details.opens = utc("2027-08-30T12:00") })
    wait(3s)
    expect tab.texts(css(".stakes")) == [
      "$600 · Free to cancel until Tue, Mar 2, 2027, 5:00 PM",
      "$150 · Free to cancel until Wed, Mar 3, 12:00 PM",  // exactly 180 days before
      "$40.50 · Free to cancel until Fri, Mar 5, 6:00 PM",
    ]
  })
}

// Whether `text` gives this time, always with its year or always without. It's none if it has
// neither.
fn has_year(text: Str, at: Moment, zone_name: Str = "UTC") -> Bool? {
  local_zone = tzdata.load(zone_name) else panic("no such zone")
  is_with = text.contains(local_zone.format("%b %-d, %Y, %-I:%M %p", at))
  is_without = text.contains(local_zone.format("%b %-d, %-I:%M %p", at))
  expect not (is_with and is_without)
  if is_with or is_without { is_with } else { none }
}

fn all_words(tab: BrowserTab) -> Text {
  tip = if tab.count(css(".dot")) > 0 { tab.attribute(css(".dot"), "data-tip") } else { none }
  "{tab.screen()} {tip else ""}"
}

// The time may be past, due a reminder or far off, and the fair may open on either side of it.
test "every screen and email gives a time's year just when it's far from the opening" {
  set_time_limit(3m)
  play(() => {
    Scene { id, ann, .. } = empty_fair()
    until = march(1, 20) + 37m + 24h * each(-400, 0, 400)
    gap = each(24h * 180, 24h * 180 + 1m)
    opens = if each(false, true) { until + gap } else { until - gap }
    is_far = gap > 24h * 180
    change_fair(ann, id, details => { details.opens = opens })
    arrange(ann, id, "Stage", :dry, 900, until)

    (tab, since) = (ann.open_tab("/"), checkpoint())
    expect (has_year(all_words(tab), until) else is_far) == is_far
    for is_called in [false, true] {
      if is_called {
        quote = copy ann.send(Server.outlook.of(id)).choices[1].quote
        ann.send(Server.call.make(id, Seen.of(quote), ""))
      }

      for section in ["", "/arrangements", "/list"] {
        address: Text = "/fairs/{id}{section}"
        tab.visit(address)
        expect has_year(all_words(tab), until) == is_far
      }
    }

    // Moving it away and back brings any reminder that's due.
    wait(5s)
    move(ann, id, "Stage", march(1, 8))
    move(ann, id, "Stage", until)
    wait(5s)
    mails = emails_to("Ann", since)
    expect not mails.is_empty()
    for mail in mails {
      expect has_year(mail.body, until, zone_name: "America/New_York") == is_far
    }
  })
}
