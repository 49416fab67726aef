// Ticks that are refused because the screen was out of date, above all in its currency.
import calls { Edit, Seen }
import tasks
import test_tabs { css }
import server/scenarios { wait }
import ../share/values { Currency }
import ./arrangements { Status }
import ./fairs
import ./lists { Priced }
import ./main { play }
import ./scene { Scene, calling, find, priced, revise, set_currency, spring_fair, tick }

with scenarios, test_tabs

test "a late confirmation is refused if the currency has changed, but not for a new name" {
  play(() => {
    Scene { id, ann, bo, .. } = spring_fair()
    (tab, settings) = (bo.open_tab("/fairs/{id}/list"), ann.open_tab("/fairs/{id}/settings"))
    is_in_pounds = each(true, false)
    if is_in_pounds {
      settings.type("Currency", "Pounds sterling")
    } else {
      settings.type("Name of the fair", "March Fair")
    }

    tab.set_network(:late_request(5s))
    tab.click("Mark confirmed: Marquee")
    settings.click("Save")
    tab.set_network(:ok)
    wait(20s)
    if is_in_pounds {
      expect find(bo, id, "Marquee").status is :held
      expect tab.has_text(
        css("body"),
        "The fair's currency has changed from USD to GBP, so “Marquee” wasn't confirmed. Check its cost, and confirm it again.",
      )
      tab.click("Mark confirmed: Marquee")
    }

    expect find(bo, id, "Marquee").status is :confirmed
    expect tab.texts(css(".done .stakes"))[0]
      .starts_with(if is_in_pounds { "£600 " } else { "$600 " })
  })
}

test "a currency that changes on the screen just before a press doesn't slip by, as a cost wouldn't" {
  play(() => {
    Scene { id, ann, bo, .. } = spring_fair()
    tab = bo.open_tab("/fairs/{id}/list")
    set_currency(ann, id, :gbp)
    wait(3s)
    tab.click("Mark confirmed: Marquee")
    expect find(bo, id, "Marquee").status is :held and tab.has_text(css("#notices"), "changed")
    tab.click("Mark confirmed: Marquee")
    expect find(bo, id, "Marquee").status is :confirmed
  })
}

test "a confirmation that races a new currency never ends up confirmed in it" {
  play(() => {
    Scene { id, ann, bo, .. } = spring_fair()
    confirming = Server.lists.mark(id, priced(find(bo, id, "Marquee")), :confirmed)
    was = ann.send(Server.fairs.one(id)).details
    changing = Server.fairs.update(id, Edit.of(was, fairs.Details { ..was, currency: :gbp }))
    replies = simulate(only: [], () => {
      tasks.map_index(2, i => if i == 0 {
        ann.post_call(changing)
      } else {
        bo.post_call(confirming)
      })
    })

    expect replies[0].status() == 200 and find(bo, id, "Marquee").status is :held
  })
}

test "only a confirmation minds the currency, and each kind of stale tick has its own words" {
  play(() => {
    Scene { id, ann, bo, .. } = spring_fair()
    set_currency(ann, id, :gbp)
    ann.send(calling(id, :wet, 0, currency: :gbp))

    // `tick` sends dollars.
    tick(bo, id, "Ice cream van", :canceled)
    tick(bo, id, "Ice cream van", :held)
    expect tick(bo, id, "Ice cream van", :confirmed) fails e and e.message.contains("plan is off")
    tick(ann, id, "Outdoor stage", :canceled)

    usual = "That didn't go through, because this has changed since you saw it."
    for (title, status, currency, refusal) in [
      ("Marquee", Status.confirmed, Currency.usd, "from USD to GBP, so “Marquee 2” wasn't"),
      ("Soup urns", Status.confirmed, Currency.gbp, usual),
      ("Toilets", Status.held, Currency.usd, usual),
      ("Ice cream van", Status.canceled, Currency.usd, usual),
      (
        "Outdoor stage",
        Status.held,
        Currency.usd,
        "“Outdoor stage 2” has changed since you were asked",
      ),
    ] {
      seen = Seen.of(Priced { item: find(ann, id, title), currency })
      revise(ann, id, title, details => { details.title = "{title} 2" })
      expect ann.send(Server.lists.mark(id, seen, status)) fails e
        and e.code == "changed_elsewhere"
        and e.message.contains(refusal)
    }
  })
}
