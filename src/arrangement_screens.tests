import test_tabs { BrowserTab, css, open_blank_tab, role }
import server/scenarios { becomes_true, wait }
import ./account { sign_in_by_form }
import ./arrangements
import ./main { play }
import ./scene { Scene, calling, empty_fair, find, march, spring_fair, tick }

with scenarios, test_tabs

fn fill_in(tab: BrowserTab, cost: Str) {
  tab.click("Add an arrangement")
  tab.type("What is it?", "Marquee")
  tab.click(role(:radio, "Wet only"))
  tab.type("Cost", cost)
  tab.type("Free to cancel until", "2027-03-02T17:00")
}

test "the table has every arrangement, and each plan's total includes the shared ones" {
  play(() => {
    Scene { id, bo, .. } = spring_fair()
    wait(25h)
    tab = bo.open_tab("/fairs/{id}/arrangements")
    expect tab.texts(css(".plan-totals dd"))
      == ["$1,370", "3 arrangements", "$1,210.50", "4 arrangements"]
    expect tab.texts(css("tbody strong"))
      == ["Toilets", "Marquee", "Ice cream van", "Outdoor stage", "Village hall", "Soup urns"]
    cells = tab.texts(css("tbody td"))
    expect cells[..6]
      == ["Toilets", "Both plans", "Ann", "Tue, Mar 2, 9:00 AM (passed)", "To confirm", "$320"]
    expect cells[7..13] == ["Marquee", "Wet only", "Bo", "Tue, Mar 2, 5:00 PM", "On hold", "$600"]
    expect tab.is_visible("Edit Marquee") and not tab.is_visible("Edit Toilets")
  })
}

// The titles of the rows that are found.
fn search(tab: BrowserTab, words: Str) -> List<Text> {
  tab.type("Search", words)
  wait(1s)
  tab.texts(css("tbody strong"))
}

test "a search finds what's to cancel, and doesn't pass it off as confirmed" {
  play(() => {
    Scene { id, ann, bo, .. } = spring_fair()
    tick(bo, id, "Marquee", :confirmed)
    ann.send(calling(id, :dry, 0))
    tab = ann.open_tab("/fairs/{id}/arrangements")
    expect search(tab, "confirmed").is_empty()
    expect search(tab, "cancel") == ["Marquee", "Village hall", "Soup urns"]
  })
}

test "the table is searched and sorted by what its cells say" {
  play(() => {
    Scene { id, ann, .. } = spring_fair()
    for title in ["Marquee", "Outdoor stage"] { tick(ann, id, title, :confirmed) }

    if each(false, true) {
      ann.send(calling(id, :dry, 0))
      tick(ann, id, "Village hall", :canceled)
    }

    wait(33h)
    tab = ann.open_tab("/fairs/{id}/arrangements")
    (titles, cells) = (tab.texts(css("tbody strong")), tab.texts(css("tbody td")))
    statuses = tab.texts(css("tbody .status"))
    expect titles.size == 6 and cells.size == 6 * 7
    for i, cell in cells { expect search(tab, cell).has(titles[i / 7]) }
    for status in statuses {
      expect search(tab, status).size == statuses.count(it => it == status)
    }

    _ = search(tab, "")
    tab.click("Status")
    expect tab.texts(css("tbody .status")) == statuses.sorted()
  })
}

test "someone adds, edits and removes an arrangement, while the organizer watches" {
  play(() => {
    Scene { id, ann, bo, .. } = empty_fair()
    (tab, office) =
      (bo.open_tab("/fairs/{id}/arrangements"), ann.open_tab("/fairs/{id}/arrangements"))
    expect tab.has_text(css("main"), "Nothing yet.")
    fill_in(tab, "-5")
    tab.click("Add")
    expect tab.is_visible("Enter an amount from 0 to 10,000,000.")
    tab.type("Cost", "600")
    tab.click("Add")
    expect becomes_true(3s, () => office.texts(css(".total")) == ["$0", "$600"])

    tab.click("Edit Marquee")
    tab.click(role(:radio, "Dry only"))
    tab.click("Save")
    expect tab.texts(css(".total")) == ["$600", "$0"]
    tab.click("Remove Marquee")
    tab.click("Remove it")
    expect bo.send(Server.arrangements.list(id)).is_empty()
  })
}

test "a time is typed in the device's own zone" {
  play(() => {
    Scene { id, bo, .. } = empty_fair()
    tab = open_blank_tab()
    tab.set_time_zone("America/New_York")
    tab.visit("/fairs/{id}/arrangements")
    sign_in_by_form(tab, "Bo", "a-password")
    fill_in(tab, "600")
    expect tab.is_visible("In New York time.")
    tab.click("Add")
    expect find(bo, id, "Marquee").details.terms.free_until == march(2, 22)
  })
}

test "an arrangement is added once, whatever the network does" {
  play(() => {
    Scene { id, bo, .. } = empty_fair()
    tab = bo.open_tab("/fairs/{id}/arrangements")
    fill_in(tab, "600")
    tab.set_network(each(:lost_request(1), :lost_reply(1), :repeat(5s)))
    tab.click("Add")
    wait(45s)
    expect bo.send(Server.arrangements.list(id)).size == 1
  })
}

test "of two people who change a cost at once, the second is asked which to keep" {
  play(() => {
    Scene { id, ann, bo, .. } = spring_fair()
    (first, second) =
      (bo.open_tab("/fairs/{id}/arrangements"), ann.open_tab("/fairs/{id}/arrangements"))
    first.click("Edit Marquee")
    second.click("Edit Marquee")
    first.type("Cost", "650")
    second.type("Cost", "700")
    first.click("Save")
    second.click("Save")
    expect second.is_visible("Keep mine")
    expect find(ann, id, "Marquee").details.terms.cost == 650
  })
}

test "the form points out a time that has passed, or is after the fair opens" {
  play(() => {
    Scene { id, bo, .. } = empty_fair()
    tab = bo.open_tab("/fairs/{id}/arrangements")
    fill_in(tab, "600")
    expect tab.count(css(".alert")) == 0
    tab.type("Free to cancel until", "2026-03-02T17:00")
    expect tab.has_text(css(".alert"), "That time has passed")
    tab.type("Free to cancel until", "2028-03-02T17:00")
    expect tab.has_text(css(".alert"), "That's after the fair opens")
  })
}

test "a form that was open during the call can't add to the losing plan, and the table follows" {
  play(() => {
    Scene { id, ann, bo, .. } = spring_fair()
    tab = bo.open_tab("/fairs/{id}/arrangements")
    fill_in(tab, "600")
    ann.send(calling(id, :dry, 0))
    wait(3s)
    tab.click("Add")
    expect tab.has_text(css("dialog"), "the wet plan is closed")
    tab.click("Close")
    expect tab.texts(css("tbody .status"))
      == ["To confirm", "To cancel", "To confirm", "To confirm", "To cancel", "To cancel"]
    expect tab.is_visible("Remove Ice cream van") and not tab.is_visible("Remove Marquee")
  })
}

test "the form won't guess which plan something is for" {
  play(() => {
    Scene { id, bo, .. } = empty_fair()
    tab = bo.open_tab("/fairs/{id}/arrangements")
    tab.click("Add an arrangement")
    tab.type("What is it?", "Marquee")
    tab.type("Cost", "1,200")
    tab.type("Free to cancel until", "2027-03-02T17:00")
    tab.click("Add")
    expect tab.count(css(".field-error")) == 1 and bo.send(Server.arrangements.list(id)).is_empty()
    tab.click(role(:radio, "Both plans"))
    tab.click("Add")
    expect tab.texts(css(".total")) == ["$1,200", "$1,200"]
  })
}
