import calls { Seen }
import test_tabs { BoundingBox, BrowserTab, css, open_blank_tab }
import server/scenarios { wait }
import ../share/values { Money }
import ./account { sign_in_by_form }
import ./call
import ./main { play }
import ./outlook
import ./scene { Scene, arrange, calling, change_fair, empty_fair, march, revise, spring_fair }

with scenarios, test_tabs

fn style_of(tab: BrowserTab, selector: Str) -> Text {
  (tab.attribute(css(selector), "style") else "").replace(" ", "")
}

// The drawing is six days wide and $1,500 high. So Tuesday at 17:00 is (1 + 17/24) / 6 of the way
// across, which is 28.47%, and $600 is 60% of the way down.
test "each line rises at the right times, to the right heights" {
  play(() => {
    Scene { id, bo, .. } = spring_fair()
    tab = bo.open_tab("/fairs/{id}")
    expect tab.texts(css(".day")) == ["Mon 1 Mar", "Tue 2", "Wed 3", "Thu 4", "Fri 5", "Sat 6"]
    expect tab.texts(css(".level")) == ["$0", "$500", "$1,000", "$1,500"]
    expect tab.attribute(css(".line.dry"), "d")
      == "M0 100 H28.47 V60.00 H41.67 V60.00 H58.33 V43.33 H79.17 V40.63 H100"
    expect tab.attribute(css(".line.wet"), "d")
      == "M0 100 H28.47 V100.00 H41.67 V90.00 H58.33 V30.00 H79.17 V30.00 H100"
    expect tab.attribute(css(".at-stake"), "d")
      == "M0 100 H28.47 V60.00 H41.67 V60.00 H58.33 V30.00 H79.17 V30.00 H100 V100 Z"
    expect tab.texts(css(".dot.dry")) == ["1", "3", "4"]
      and tab.texts(css(".dot.wet")) == ["2", "3"]
    vans_dot = style_of(tab, ".dot[data-tip^='Ice cream van']")
    expect vans_dot.contains("left:41.66") and vans_dot.contains("top:90%")
    expect style_of(tab, ".now").contains("left:6.25%")
    expect style_of(tab, ".opening").contains("left:90.27")
    expect style_of(tab, ".limit").contains("top:53.33")
  })
}

test "the table gives each step's time, what ends there, and both costs" {
  play(() => {
    Scene { id, bo, .. } = spring_fair()
    arrange(bo, id, "Bunting", :both, 30, march(3, 12))  // It shares a time with a step.
    wait(33h)
    tab = bo.open_tab("/fairs/{id}")
    expect tab.texts(css(".when")) == [
      "1 Tue, Mar 2, 5:00 PM (passed)",
      "2 Wed, Mar 3, 12:00 PM",
      "3 Thu, Mar 4, 12:00 PM",
      "4 Fri, Mar 5, 6:00 PM",
    ]
    expect tab.texts(css(".stake")) == [
      "Marquee, $600",
      "Ice cream van, $150",
      "Outdoor stage, $900",
      "Village hall, $250",
      "Soup urns, $40.50",
    ]
    expect tab.texts(css("td:nth-child(2)")) == ["$600", "$600", "$850", "$890.50"]
    expect tab.texts(css("td:nth-child(3)")) == ["$0", "$150", "$1,050", "$1,050"]
  })
}

test "after the call, the outlook says that its staircase is as of the call" {
  play(() => {
    Scene { id, ann, .. } = spring_fair()
    wait(50h)  // Wednesday at 11:00
    ann.send(calling(id, :wet, 0))
    wait(46h)  // Friday at 09:00
    tab = ann.open_tab("/fairs/{id}")
    expect tab.is_visible("The staircase is as of the call, on Wed, Mar 3, 11:00 AM.")
    expect tab.texts(css(".when")) == [
      "1 Tue, Mar 2, 5:00 PM (before the call)",
      "2 Wed, Mar 3, 12:00 PM",
      "3 Thu, Mar 4, 12:00 PM",
      "4 Fri, Mar 5, 6:00 PM",
    ]
  })
}

test "whenever the call is made, the steps that had passed are the ones marked as before it" {
  play(() => {
    Scene { id, ann, .. } = spring_fair()
    passed = each(0..=4)
    wait([1h, 33h, 52h, 76h, 106h][passed])
    marks = ["(passed)", "(before the call)"]
    early = ann.open_tab("/fairs/{id}")
    expect marks.map(mark => early.texts(css(".when")).count(it => it.ends_with(mark)))
      == [passed, 0]
    expect not early.has_text(css("main"), "as of the call")
    early.close()

    ann.send(Server.call.make(id, Seen.of(ann.send(Server.outlook.of(id)).choices[0].quote), ""))
    wait(120h)
    late = ann.open_tab("/fairs/{id}")
    expect marks.map(mark => late.texts(css(".when")).count(it => it.ends_with(mark)))
      == [0, passed]
    expect late.has_text(css("main"), "as of the call")
  })
}

test "an old deposit doesn't squeeze the last week" {
  play(() => {
    Scene { id, bo, .. } = empty_fair()
    tab = bo.open_tab("/fairs/{id}")
    expect tab.is_visible("No steps yet")
    arrange(bo, id, "Deposit", :wet, 100, march(1, 12) - 24h * 90)
    wait(3s)
    expect tab.texts(css(".day")) == ["Tue 1 Dec", "89 days", "Mon 1 Mar", "4 days", "Sat 6 Mar"]
    expect tab.attribute(css(".line.dry"), "d") == "M0 100 H10.00 V33.33 H100"
  })
}

test "the days are the reader's own" {
  play(() => {
    (id, tab) = (spring_fair().id, open_blank_tab())
    tab.set_time_zone("Asia/Tokyo")
    tab.visit("/fairs/{id}")
    sign_in_by_form(tab, "Bo", "a-password")

    // The marquee's time is 02:00 on Wednesday there, which is (2 + 2/24) / 6 of the way across.
    expect tab.attribute(css(".line.dry"), "d")?.starts_with("M0 100 H34.72 V60.00") == true
    expect tab.is_visible("Waiting is free until Wed, Mar 3, 2:00 AM")
  })
}

test "on a phone, the Now line doesn't run through the limit's label" {
  play(() => {
    Scene { id, bo, .. } = spring_fair()
    tab = bo.open_tab("/fairs/{id}")
    tab.resize(390, 800)
    expect not tab.bounding_box(css("span", text: "Limit $700"))
      .overlaps(tab.bounding_box(css(".now")))
  })
}

test "the limit's label is clear of the whole drawing, and is shown just when its line is" {
  set_time_limit(120s)
  play(() => {
    Scene { id, ann, .. } = spring_fair()
    tab = ann.open_tab("/fairs/{id}")
    tab.resize(each(320, 1280), 800)
    for dollars in [0, 600, 1_500, 1_501] {
      change_fair(ann, id, details => { details.loss_limit = Money.units(dollars * 100) })
      tab.reload()
      (label, is_drawn) = (css("span", text: "Limit ${dollars.with_commas()}"), dollars <= 1_500)
      expect tab.is_visible(label) == is_drawn and (tab.count(css(".limit")) == 1) == is_drawn
      if is_drawn {
        expect not tab.bounding_box(label).overlaps(tab.bounding_box(css(".drawing")))
      }
    }
  })
}

// ## A drawing that's wider than the screen

// With these, the drawing has ten columns before Monday's.
fn add_old_deposits(fair: Scene) {
  for days_ago in [42, 28, 21, 14, 7] {
    arrange(fair.bo, fair.id, "Deposit {days_ago}", :dry, 50, march(1, 8) - 24h * days_ago)
  }
}

fn is_inside(tab: BrowserTab, box: BoundingBox) -> Bool {
  frame = tab.bounding_box(css(".scroller"))
  frame.x <= box.x and box.x + box.width <= frame.x + frame.width
}

// The number of each dot that's in view and to the right of the amounts.
fn dots_in_view(tab: BrowserTab) -> List<Text> {
  amount = tab.bounding_boxes(css(".level span"))[0]
  var numbers = List<Text>()
  labels = tab.texts(css(".dot"))
  for i, dot in tab.bounding_boxes(css(".dot")) {
    if is_inside(tab, dot) and dot.x >= amount.x + amount.width { numbers.push(labels[i]) }
  }

  numbers
}

fn shows_scale(tab: BrowserTab) -> Bool {
  tab.bounding_boxes(css(".level span")).all(amount => is_inside(tab, amount))
}

fn shows_marker(tab: BrowserTab) -> Bool {
  (label, amounts) = (tab.bounding_box(css(".now span")), tab.bounding_boxes(css(".level span")))
  is_inside(tab, label)
    and tab.bounding_box(css(".now")).x >= amounts[0].x + amounts[0].width
    and not amounts.any(amount => amount.overlaps(label))
}

test "on a phone, old deposits don't hide the steps to come, and can still be scrolled to" {
  set_time_limit(120s)
  play(() => {
    fair = spring_fair()
    add_old_deposits(fair)
    tab = fair.ann.open_tab("/")
    tab.resize(390, 800)
    tab.visit("/fairs/{fair.id}")
    expect tab.texts(css(".now")) == ["Now"] and shows_marker(tab) and shows_scale(tab)
    expect dots_in_view(tab).ends_with(["6", "7", "8", "8", "9"])

    tab.scroll_by(css(".scroller"), -1000.0, 0.0)
    wait(2m)
    revise(fair.bo, fair.id, "Marquee", details => { details.title = "Big tent" })
    wait(3s)
    expect tab.is_visible("Big tent, $600")
    expect dots_in_view(tab)[0] == "1" and shows_scale(tab) and not shows_marker(tab)

    fair.ann.send(calling(fair.id, :wet, 250))
    tab.click("Arrangements")
    tab.click("Outlook")
    expect tab.texts(css(".now")) == ["Called"] and shows_marker(tab) and shows_scale(tab)
    expect dots_in_view(tab).ends_with(["6", "7", "8", "8", "9"])
  })
}

// Either its far end is in view, or there's hardly anything before the marker.
fn shows_all_that_fits(tab: BrowserTab) -> Bool {
  amount = tab.bounding_boxes(css(".level span"))[0]
  last_day = tab.bounding_box(css(".day:last-child"))
  is_inside(tab, last_day) or tab.bounding_box(css(".now")).x - (amount.x + amount.width) <= 30.0
}

test "however long it is, the drawing opens at Now, keeps its scale, and stays where it's put" {
  set_time_limit(3m)
  play(() => {
    Scene { id, ann, bo, .. } = spring_fair()
    (width, days_before, days_after) =
      each((320, 0, 12), (320, 12, 0), (390, 12, 12), (800, 30, 30))
    tab = bo.open_tab("/fairs/{id}")

    // Until it's been scrolled, it keeps up with new steps and a new width.
    for day in -days_before..days_after by 3 {
      arrange(bo, id, "Deposit", :dry, 9_999_999, march(1, 20) + 24h * day)
    }

    wait(3s)
    tab.resize(width, 1400)
    expect shows_marker(tab) and shows_scale(tab) and shows_all_that_fits(tab)
    tab.reload()
    expect shows_marker(tab) and shows_scale(tab) and shows_all_that_fits(tab)

    for (distance, day) in [(5000.0, ".day:last-child"), (-5000.0, ".day:first-child")] {
      tab.scroll_by(css(".scroller"), distance, 0.0)
      wait(1s)
      expect shows_scale(tab) and is_inside(tab, tab.bounding_box(css(day)))
    }

    tab.scroll_by(css(".scroller"), 30.0, 0.0)
    wait(1s)
    left_at = tab.bounding_box(css(".plot")).x
    wait(2h)  // long enough for Now to move two pixels
    revise(bo, id, "Marquee", details => { details.terms.free_until = march(3, 9) })
    ann.send(Server.call.make(id, Seen.of(ann.send(Server.outlook.of(id)).choices[0].quote), ""))
    tab.resize(width, 1300)
    wait(3s)
    expect tab.texts(css(".now")) == ["Called"] and tab.bounding_box(css(".plot")).x == left_at
  })
}
