// What an edit does to a tick.
import test_tabs { css }
import server/scenarios
import ./main { play }
import ./scene { Scene, calling, find, revise, spring_fair, tick }

with scenarios, test_tabs

const warning =
  "Changing the name or cost undoes its confirmation, so it will need confirming again."

test "a new name or cost undoes a confirmation, after a warning, and no other edit does" {
  play(() => {
    Scene { id, ann, bo, .. } = spring_fair()
    tick(ann, id, "Toilets", :confirmed)
    office = ann.open_tab("/fairs/{id}/arrangements")
    office.click("Edit Toilets")
    office.type("Who to contact", "555 0100")
    office.type("Free to cancel until", "2027-03-03T09:00")
    office.type("Looked after by", "Bo (Food)")
    expect not office.is_visible(warning)
    office.click("Save")
    expect find(bo, id, "Toilets").status is :confirmed

    tab = bo.open_tab("/fairs/{id}/arrangements")
    tab.click("Edit Toilets")
    tab.type("Cost", "320.00")
    expect not tab.is_visible(warning)
    tab.type("Cost", "450")
    expect tab.is_visible(warning)
    tab.click("Save")
    tab.visit("/fairs/{id}/list")
    expect tab.texts(css("#to-confirm .stakes"))
      == ["$450 · Free to cancel until Wed, Mar 3, 9:00 AM"]
    tab.click("Mark confirmed: Toilets")

    tab.click("Arrangements")
    tab.click("Edit Toilets")
    tab.type("What is it?", "Generator")
    expect tab.is_visible(warning)
    tab.click("Save")
    tab.visit("/fairs/{id}/list")
    expect tab.is_visible("Food · 1 to confirm") and tab.is_visible("Mark confirmed: Generator")
  })
}

test "in the losing plan, no edit changes a tick, and the form gives no warning" {
  play(() => {
    Scene { id, ann, cy, .. } = spring_fair()
    tick(cy, id, "Outdoor stage", :confirmed)
    ann.send(calling(id, :wet, 0))
    tab = cy.open_tab("/fairs/{id}/arrangements")
    tab.click("Edit Outdoor stage")
    tab.type("What is it?", "Main stage")
    expect not tab.is_visible(warning)
    tab.click("Save")
    tab.visit("/fairs/{id}/list")
    expect tab.texts(css("#to-cancel .stakes"))
      == ["$900 · Free to cancel until Thu, Mar 4, 12:00 PM · It was confirmed before the call"]

    tab.click("Mark canceled: Main stage")
    revise(cy, id, "Main stage", details => { details.title = "Big stage" })
    expect find(cy, id, "Big stage").status is :canceled
  })
}

test "a cost that was confirmed in dollars doesn't show as confirmed in euros" {
  play(() => {
    Scene { id, ann, bo, .. } = spring_fair()
    tick(ann, id, "Toilets", :confirmed)
    tick(bo, id, "Marquee", :confirmed)
    tab = ann.open_tab("/fairs/{id}/settings")
    tab.type("Name of the fair", "March Fair")
    tab.click("Save")
    for title in ["Toilets", "Marquee"] { expect find(ann, id, title).status is :confirmed }

    tab.type("Currency", "Euros")
    expect tab.has_text(css("form"), "Anything that's confirmed will need confirming again.")
    tab.click("Save")
    for title in ["Toilets", "Marquee"] { expect find(ann, id, title).status is :held }
  })
}
