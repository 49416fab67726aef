import test_tabs { BrowserTab, css }
import server/scenarios { TestClient, wait }
import ./fairs
import ./main { play }
import ./scene { Scene, arrange, calling, empty_fair, march, set_currency, spring_fair, tick }

with scenarios, test_tabs

// The tab is closed meanwhile, since a long wait with one open is slow to simulate.
fn come_back_in(edit tab: BrowserTab, person: TestClient, time: Duration) {
  address = tab.address()
  tab.close()
  wait(time)
  tab = person.open_tab(address)
}

fn advice(tab: BrowserTab) -> List<Text> { tab.texts(css(".advice h2, .point")) }

test "the advice and both prices follow the week" {
  set_time_limit(120s)
  play(() => {
    Scene { id, ann, .. } = spring_fair()
    var tab = ann.open_tab("/fairs/{id}")
    expect tab.texts(css(".price")) == ["$0", "$0"]
    expect advice(tab) == [
      "Waiting is free until Tue, Mar 2, 5:00 PM",
      "In 1 day and 8 hours, a dry call goes up to $600.",
      "To be sure of losing no more than $700, call by Thu, Mar 4, 12:00 PM.",
    ]

    come_back_in(edit tab, ann, 52h)  // Wednesday at 13:00
    expect tab.texts(css(".price")) == ["$600", "$150"]
    expect advice(tab)[..2] == [
      "The cost next goes up after Thu, Mar 4, 12:00 PM",
      "In 23 hours, a dry call goes up to $850 and a wet call goes up to $1,050.",
    ]

    come_back_in(edit tab, ann, 54h)  // Friday at 19:00
    expect tab.texts(css(".price")) == ["$890.50", "$1,050"]
    expect tab.texts(css(".reason")) == ["Lost on 3 arrangements", "Lost on 2 arrangements"]
    expect advice(tab) == [
      "The cost won't go up again before the fair opens",
      "Since Thu, Mar 4, 12:00 PM, a call can cost more than the limit of $700.",
    ]

    come_back_in(edit tab, ann, 16h)
    expect advice(tab)[0] == "The fair has opened, and there's been no call"
  })
}

test "at the very moment of a last free time, nothing is lost and nothing has passed" {
  last = march(2, 17)
  stakes = [
    Stake { id: "1", title: "Marquee", terms: Terms { need: :wet, cost: 600, free_until: last } },
  ]

  expect choice(stakes, :usd, :dry, last).quote.cost == 0
    and choice(stakes, :usd, :dry, last).wasted.is_empty()
  expect stairs(stakes, last).map(stair => stair.is_past) == [false]
  expect limit(plan_of(stakes), 59_999, last) == :call_by(last)

  late = last + 1us
  expect choice(stakes, :usd, :dry, late).quote.cost == 60_000
  expect choice(stakes, :usd, :dry, late).wasted == stakes
  expect stairs(stakes, late).map(stair => stair.is_past) == [true]
  expect limit(plan_of(stakes), 59_999, late) == :passed(last)
  expect limit(plan_of(stakes), 60_000, late) == :never_reached
}

test "a quote and its bill leave out the organizer's other fair" {
  play(() => {
    Scene { id, ann, .. } = spring_fair()
    other = ann.send(Server.fairs.start("UTC", fairs.Details { name: "Fete", opens: march(9, 10) }))
    arrange(ann, other, "Gazebo", :wet, 70, march(1, 8))
    wait(33h)
    for (fair_id, title, cents) in [(id, "Marquee", 60_000), (other, "Gazebo", 7_000)] {
      if_dry = copy ann.send(Server.outlook.of(fair_id)).choices[0]
      expect if_dry.quote.cost == cents and if_dry.wasted.map(line => line.title) == [title]
    }
  })
}

test "the crew sees the prices but no buttons, and a fair with nothing at stake says so" {
  play(() => {
    Scene { id, bo, .. } = empty_fair()
    tab = bo.open_tab("/fairs/{id}")
    expect advice(tab) == [
      "Waiting costs nothing so far",
      "Neither call ever costs more than the limit of $700.",
      "Ann will make the call.",
    ]
    expect tab.texts(css(".price")) == ["$0", "$0"] and not tab.is_visible("Call it dry")

    arrange(bo, id, "Fireworks", :dry, 80, march(6, 16))
    wait(3s)
    expect advice(tab)[0] == "Waiting is free until the fair opens"
  })
}

test "the organizer reads the bill and makes the call, once, even if the reply is lost" {
  play(() => {
    Scene { id, ann, .. } = spring_fair()
    wait(76h)  // Thursday at 13:00
    tab = ann.open_tab("/fairs/{id}")
    tab.click("Call it dry")
    expect tab.texts(css(".bill dt, .bill dd"))
      == ["Marquee", "$600", "Village hall", "$250", "Cost of the call", "$850"]
    tab.click("Keep waiting")
    tab.click("Call it wet")
    expect tab.has_text(css("dialog"), "keep 4 arrangements and cancel 2.")
    tab.type("A word to the crew (optional)", "Bring boots.")
    tab.set_network(each(:ok, :lost_reply(1)))
    tab.click("Call it wet for $1,050")
    wait(45s)
    expect tab.is_visible("It's the wet plan") and tab.is_visible("“Bring boots.”")
    expect not tab.has_text(css("body"), "already been called")
  })
}

test "if the cost goes up while the organizer is deciding, their next press is stopped" {
  play(() => {
    Scene { id, ann, .. } = spring_fair()
    wait(31h + 59m)
    tab = ann.open_tab("/fairs/{id}")
    tab.click("Call it dry")
    expect tab.is_visible("Call it dry for $0")
    wait(70s)
    tab.click("Call it dry for $600")
    expect tab.has_text(css("dialog"), "changed") and ann.send(Server.fairs.one(id)).call is none
    tab.click("Call it dry for $600")
    expect tab.is_visible("It's the dry plan")
  })
}

test "a call that was quoted in dollars isn't made in pounds" {
  play(() => {
    Scene { id, ann, .. } = spring_fair()
    wait(33h)
    tab = ann.open_tab("/fairs/{id}")
    tab.click("Call it dry")
    tab.set_network(:late_request(5s))
    tab.click("Call it dry for $600")
    set_currency(ann, id, :gbp)
    tab.set_network(:ok)
    wait(20s)
    expect ann.send(Server.fairs.one(id)).call is none and tab.has_text(css("dialog"), "changed")
    expect tab.is_visible("Call it dry for £600")
  })
}

test "the first screen says where each fair stands" {
  play(() => {
    Scene { id, ann, bo, .. } = spring_fair()
    tab = bo.open_tab("/")
    expect tab.texts(css(".headline")) == ["Waiting is free until Tue, Mar 2, 5:00 PM"]
    ann.send(calling(id, :wet, 0))
    wait(3s)
    expect tab.texts(css(".headline")) == ["It's the wet plan"]
  })
}

test "the cost of a call stays as it was made, while the crew's progress moves on" {
  play(() => {
    Scene { id, ann, bo, cy } = spring_fair()
    wait(33h)
    ann.send(calling(id, :dry, 600))
    tick(cy, id, "Outdoor stage", :confirmed)
    wait(43h)  // Thursday at 13:00, when the hall is no longer free to cancel
    tab = ann.open_tab("/fairs/{id}")
    expect tab.texts(css(".bill dt, .bill dd")) == ["Marquee", "$600", "Cost of the call", "$600"]
    expect tab.texts(css(".so-far a"))
      == ["1 to confirm", "2 to cancel, 1 to confirm", "1 to cancel"]
    expect tab.texts(css(".alert")) == [
      "Canceling in time will save another $40.50. The next free cancellation ends on Fri, Mar 5, 6:00 PM.",
    ]

    for title in ["Marquee", "Soup urns"] { tick(bo, id, title, :canceled) }

    wait(3s)
    expect tab.texts(css(".so-far a"))[1] == "1 to confirm" and tab.count(css(".alert")) == 0
    bos_bar = css("li:nth-child(2) progress")
    expect tab.attribute(bos_bar, "value") == "2" and tab.attribute(bos_bar, "max") == "3"
    expect tab.texts(css(".sum dd")) == ["$600"]
  })
}

test "after the call, the outlook adds up what can still be saved, and gives the soonest time" {
  play(() => {
    Scene { id, ann, .. } = spring_fair()
    ann.send(calling(id, :dry, 0))
    expect ann.open_tab("/fairs/{id}").texts(css(".alert")) == [
      "Canceling in time will save another $890.50. The next free cancellation ends on Tue, Mar 2, 5:00 PM.",
    ]
  })
}
