import test_tabs { css, open_tab }
import server/scenarios
import ./account { join_by_form, joined }
import ./main { play }

with scenarios, test_tabs

test "someone starts a fair, which only they can see" {
  play(() => {
    tab = open_tab("/")
    join_by_form(tab, "ann")
    expect tab.is_visible("No fairs yet")
    tab.click("Plan a fair")
    tab.type("Name of the fair", "Spring Fair")
    tab.type("Opens", "2027-03-06T10:00")
    tab.click("Start planning")
    tab.click("The Rain Plan")
    expect tab.texts(css(".fair-card h2")) == ["Spring Fair"]
    expect joined("bo").send(Server.fairs.mine()).is_empty()
  })
}

test "a sign-out clears every tab" {
  play(() => {
    tab = open_tab("/")
    join_by_form(tab, "ann")
    other = open_tab("/")
    other.click("Your account")
    other.click("Sign out")
    expect tab.is_visible("Sign in") and not tab.is_visible("Plan a fair")
  })
}
