// Undoing a cancellation, which discards its record.
import test_tabs { css }
import server/scenarios { wait }
import ./ledger { totals }
import ./main { play }
import ./moves { wet_monday }
import ./scene { Scene, correct, find, march, tick, wait_until }

with scenarios, test_tabs

const changed = "has changed since you were asked, so nothing was undone."

test "undoing a cancellation asks first, and undoing a confirmation doesn't" {
  play(() => {
    Scene { id, ann, cy, .. } = wet_monday()
    tick(cy, id, "Outdoor stage", :canceled)
    wait_until(march(4, 13))
    (tab, outlook) = (cy.open_tab("/fairs/{id}/list"), ann.open_tab("/fairs/{id}"))
    tab.click("Undo Outdoor stage")
    expect find(cy, id, "Outdoor stage").status is :canceled
    expect tab.texts(css("dialog h2, dialog p")) == [
      "Undo the cancellation of Outdoor stage?",
      "Canceled by Cy on Mon, Mar 1, 9:00 AM. Charge: $0. This record will be discarded. If it's marked as canceled again after its last free time, Thu, Mar 4, 12:00 PM, it's charged the whole cost of $900.",
    ]
    tab.click("Keep it canceled")
    expect totals(outlook) == ["$900", "$0", "$150"]
    expect tab.texts(css(".record")) == ["Canceled by Cy on Mon, Mar 1, 9:00 AM", "Charge: $0"]

    tab.click("Undo Outdoor stage")
    correct(ann, id, "Outdoor stage", 100)
    wait(each(0s, 3s))
    tab.click("Discard the record")
    expect tab.has_text(css("body"), "“Outdoor stage” {changed}")
    expect totals(outlook) == ["$800", "$0", "$250"]

    tab.click("Undo Outdoor stage")
    expect tab.has_text(css("dialog"), "Charge: $100.")
    tab.click("Discard the record")
    expect totals(outlook)[..3] == ["$0", "$0", "$1,050"]

    tab.click("Mark confirmed: Village hall")
    tab.click("Undo Village hall")
    expect find(cy, id, "Village hall").status is :held
  })
}
