// The example in README.md, step by step.
import test_tabs { BrowserTab, css, open_tab, role }
import server/scenarios { checkpoint }
import ./account { join_by_form }
import ./inbox { last_email_to }
import ./ledger_page { totals }
import ./main { play }

with scenarios, test_tabs

fn add(tab: BrowserTab, title: Str, plan: Str, cost: Str, until: Str) {
  tab.click("Add an arrangement")
  tab.type("What is it?", title)
  tab.click(role(:radio, plan))
  tab.type("Cost", cost)
  tab.type("Free to cancel until", until)
  tab.click("Add")
}

test "the example in README.md shows the figures that it says" {
  play(() => {
    tab = open_tab("/")
    join_by_form(tab, "Ann")
    tab.click("Plan a fair")
    tab.type("Name of the fair", "Summer Fair")
    tab.type("Opens", "2035-06-02T10:00")
    tab.click("Start planning")

    tab.click("Arrangements")
    add(tab, "Ice cream van", "Dry only", "150", "2026-01-05T12:00")
    add(tab, "Marquee", "Wet only", "600", "2035-05-29T17:00")
    add(tab, "Outdoor stage", "Dry only", "900", "2035-05-31T12:00")

    tab.click("Outlook")
    expect tab.is_visible("The cost next goes up after Tue, May 29, 5:00 PM")
    expect tab.texts(css(".price")) == ["$0", "$150"]
    expect tab.texts(css("td:nth-child(2)")) == ["$0", "$600", "$600"]
    expect tab.texts(css("td:nth-child(3)")) == ["$150", "$150", "$1,050"]

    since = checkpoint()
    tab.click("Call it wet")
    tab.click("Call it wet for $150")
    expect tab.is_visible("It's the wet plan")
    expect last_email_to("Ann", since).count(line => line.starts_with("- ")) == 3

    tab.click(css("nav a[href$='/list']"))
    expect tab.texts(css("#to-cancel strong, #to-cancel .stakes")) == [
      "Outdoor stage",
      "$900 · Free to cancel until Thu, May 31, 12:00 PM",
      "Ice cream van",
      "$150 · Free cancellation ended Mon, Jan 5, 2026, 12:00 PM",
    ]
    expect tab.texts(css("#to-confirm strong, #to-confirm .stakes"))
      == ["Marquee", "$600 · Free to cancel until Tue, May 29, 5:00 PM"]

    tab.click("Mark canceled: Outdoor stage")
    tab.click("Outlook")
    expect totals(tab) == ["$900", "$0", "$150"]
  })
}
