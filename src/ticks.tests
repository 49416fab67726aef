// What an edit does to a tick.
import calls { Edit }
import tasks
import test_tabs { css }
import server/scenarios { wait }
import ./fairs
import ./lists
import ./main { play }
import ./scene { Scene, calling, find, priced, revise, set_currency, spring_fair, tick }

with scenarios, test_tabs

const warning =
  "Changing the name or cost undoes its confirmation, so it will need confirming again."

test "a new name or cost undoes a confirmation, after a warning, and no other edit does" {
  play(() => {
    Scene { id, ann, bo, .. } = spring_fair()
    tick(ann, id, "Toilets", :confirmed)
    office = ann.open_tab("/fairs/{id}/arrangements")
    office.click("Edit Toilets")
    office.type("Who to contact", "555 0100")
    office.type("Free to cancel until", "2027-03-03T09:00")
    office.type("Looked after by", "Bo (Food)")
    expect not office.is_visible(warning)
    office.click("Save")
    expect find(bo, id, "Toilets").status is :confirmed

    tab = bo.open_tab("/fairs/{id}/arrangements")
    tab.click("Edit Toilets")
    tab.type("Cost", "320.00")
    expect not tab.is_visible(warning)
    tab.type("Cost", "450")
    expect tab.is_visible(warning)
    tab.click("Save")
    tab.visit("/fairs/{id}/list")
    expect tab.texts(css("#to-confirm .stakes"))
      == ["$450 · Free to cancel until Wed, Mar 3, 9:00 AM"]
    tab.click("Mark confirmed: Toilets")

    tab.click("Arrangements")
    tab.click("Edit Toilets")
    tab.type("What is it?", "Generator")
    expect tab.is_visible(warning)
    tab.click("Save")
    tab.visit("/fairs/{id}/list")
    expect tab.is_visible("Food · 1 to confirm") and tab.is_visible("Mark confirmed: Generator")
  })
}

test "in the losing plan, no edit changes a tick, and the form gives no warning" {
  play(() => {
    Scene { id, ann, cy, .. } = spring_fair()
    tick(cy, id, "Outdoor stage", :confirmed)
    ann.send(calling(id, :wet, 0))
    tab = cy.open_tab("/fairs/{id}/arrangements")
    tab.click("Edit Outdoor stage")
    tab.type("What is it?", "Main stage")
    expect not tab.is_visible(warning)
    tab.click("Save")
    tab.visit("/fairs/{id}/list")
    expect tab.texts(css("#to-cancel .stakes"))
      == ["$900 · Free to cancel until Thu, Mar 4, 12:00 PM · It was confirmed before the call"]

    tab.click("Mark canceled: Main stage")
    revise(cy, id, "Main stage", details => { details.title = "Big stage" })
    expect find(cy, id, "Big stage").status is :canceled
  })
}

test "a cost that was confirmed in dollars doesn't show as confirmed in euros" {
  play(() => {
    Scene { id, ann, bo, .. } = spring_fair()
    tick(ann, id, "Toilets", :confirmed)
    tick(bo, id, "Marquee", :confirmed)
    tab = ann.open_tab("/fairs/{id}/settings")
    tab.type("Name of the fair", "March Fair")
    tab.click("Save")
    for title in ["Toilets", "Marquee"] { expect find(ann, id, title).status is :confirmed }

    tab.type("Currency", "Euros")
    expect tab.has_text(css("form"), "Anything that's confirmed will need confirming again.")
    tab.click("Save")
    for title in ["Toilets", "Marquee"] { expect find(ann, id, title).status is :held }
  })
}

test "a late confirmation is refused if the currency has changed, but not for a new name" {
  play(() => {
    Scene { id, ann, bo, .. } = spring_fair()
    (tab, settings) = (bo.open_tab("/fairs/{id}/list"), ann.open_tab("/fairs/{id}/settings"))
    is_in_pounds = each(true, false)
    if is_in_pounds {
      settings.type("Currency", "Pounds sterling")
    } else {
      settings.type("Name of the fair", "March Fair")
    }

    tab.set_network(:late_request(5s))
    tab.click("Mark confirmed: Marquee")
    settings.click("Save")
    tab.set_network(:ok)
    wait(20s)
    if is_in_pounds {
      expect find(bo, id, "Marquee").status is :held
      expect tab.has_text(
        css("body"),
        "The fair's currency has changed from USD to GBP, so “Marquee” wasn't confirmed. Check its cost, and confirm it again.",
      )
      tab.click("Mark confirmed: Marquee")
    }

    expect find(bo, id, "Marquee").status is :confirmed
    expect tab.texts(css(".done .stakes"))[0]
      .starts_with(if is_in_pounds { "£600 " } else { "$600 " })
  })
}

test "a currency that changes on the screen just before a press doesn't slip by, as a cost wouldn't" {
  play(() => {
    Scene { id, ann, bo, .. } = spring_fair()
    tab = bo.open_tab("/fairs/{id}/list")
    set_currency(ann, id, :gbp)
    wait(3s)
    tab.click("Mark confirmed: Marquee")
    expect find(bo, id, "Marquee").status is :held and tab.has_text(css("#notices"), "changed")
    tab.click("Mark confirmed: Marquee")
    expect find(bo, id, "Marquee").status is :confirmed
  })
}

test "a confirmation that races a new currency never ends up confirmed in it" {
  play(() => {
    Scene { id, ann, bo, .. } = spring_fair()
    confirming = Server.lists.mark(id, priced(find(bo, id, "Marquee")), :confirmed)
    was = ann.send(Server.fairs.one(id)).details
    changing = Server.fairs.update(id, Edit.of(was, fairs.Details { ..was, currency: :gbp }))
    replies = simulate(only: [], () => {
      tasks.map_index(2, i => if i == 0 {
        ann.post_call(changing)
      } else {
        bo.post_call(confirming)
      })
    })

    expect replies[0].status() == 200 and find(bo, id, "Marquee").status is :held
  })
}
