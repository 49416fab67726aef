// Undoing a cancellation, which discards its record.
import test_tabs { css }
import server/scenarios { wait }
import ./ledger_page { totals }
import ./main { play }
import ./scene { Scene, correct, find, give, march, own_id, revise, tick, wait_until, wet_fair }

with scenarios, test_tabs

const changed = "has changed since you were asked, so nothing was undone."

test "undoing a cancellation asks first, and undoing a confirmation doesn't" {
  play(() => {
    Scene { id, ann, cy, .. } = wet_fair()
    tick(cy, id, "Outdoor stage", :canceled)
    wait_until(march(4, 13))
    (tab, outlook) = (cy.open_tab("/fairs/{id}/list"), ann.open_tab("/fairs/{id}"))
    tab.click("Undo Outdoor stage")
    expect find(cy, id, "Outdoor stage").status is :canceled
    expect tab.texts(css("dialog h2, dialog p")) == [
      "Undo the cancellation?",
      "Outdoor stage",
      "Canceled by Cy on Mon, Mar 1, 9:00 AM",
      "Charge: $0",
      "This record and its charge will be discarded. If it's marked as canceled again after its last free time, Thu, Mar 4, 12:00 PM, it's charged the whole cost of $900.",
    ]
    tab.click("Keep it canceled")
    expect totals(outlook) == ["$900", "$0", "$150"]
    expect tab.texts(css(".record")) == ["Canceled by Cy on Mon, Mar 1, 9:00 AM", "Charge: $0"]

    tab.click("Undo Outdoor stage")
    correct(ann, id, "Outdoor stage", 100)
    wait(each(0s, 3s))
    tab.click("Discard the record")
    expect tab.has_text(css("body"), "“Outdoor stage” {changed}")
    expect totals(outlook) == ["$800", "$0", "$250"]

    tab.click("Undo Outdoor stage")
    expect tab.has_text(css("dialog"), "Charge: $100")
    tab.click("Discard the record")
    expect totals(outlook)[..3] == ["$0", "$0", "$1,050"]

    tab.click("Mark confirmed: Village hall")
    tab.click("Undo Village hall")
    expect find(cy, id, "Village hall").status is :held
  })
}

test "no one tap on a canceled row discards its record, whoever taps and whenever" {
  play(() => {
    Scene { id, ann, cy, .. } = wet_fair()
    tick(cy, id, "Outdoor stage", :canceled)
    wait_until(march(each(2, 5), 9))
    (stage, person) = (find(cy, id, "Outdoor stage"), if each(false, true) { ann } else { copy cy })
    tab = person.open_tab("/fairs/{id}/crew/{own_id(cy, id)}")
    buttons = tab.texts(css("#to-cancel button"))
    expect not buttons.is_empty()
    for button in buttons {
      tab.click(css("#to-cancel button", text: button))
      expect find(cy, id, "Outdoor stage") == stage
      tab.press("escape")
      expect find(cy, id, "Outdoor stage") == stage
    }
  })
}

test "whatever changes while the question is open, accepting it is refused with the reason" {
  play(() => {
    Scene { id, ann, bo, cy } = wet_fair()
    tick(cy, id, "Outdoor stage", :canceled)
    tab = cy.open_tab("/fairs/{id}/list")
    tab.click("Undo Outdoor stage")
    meanwhile = each("corrected", "edited", "undone", "marked again", "given away")
    match meanwhile {
      "corrected" => correct(ann, id, "Outdoor stage", 25)
      "edited" => revise(ann, id, "Outdoor stage", details => { details.contact = "555 0100" })
      "given away" => give(ann, id, "Outdoor stage", bo)
      else => tick(ann, id, "Outdoor stage", :held)
    }

    wait(each(0s, 3s))
    if meanwhile == "marked again" { tick(ann, id, "Outdoor stage", :canceled) }
    stage = find(ann, id, "Outdoor stage")
    tab.click("Discard the record")
    reason = if meanwhile == "given away" { "Only Bo or the organizer can" } else { changed }
    expect tab.has_text(css("body"), reason) and find(ann, id, "Outdoor stage") == stage
  })
}

test "a change from before the question is shown in it, and doesn't refuse it" {
  play(() => {
    Scene { id, ann, cy, .. } = wet_fair()
    tick(cy, id, "Outdoor stage", :canceled)
    tab = cy.open_tab("/fairs/{id}/list")
    correct(ann, id, "Outdoor stage", 25)
    wait(3s)
    tab.click("Undo Outdoor stage")
    expect tab.has_text(css("dialog"), "Charge: $25")
    tab.click("Discard the record")
    expect find(cy, id, "Outdoor stage").status is :held
  })
}
