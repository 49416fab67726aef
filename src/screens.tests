// Tests that go over all of a fair's screens.
import test_tabs { css }
import server/scenarios
import ./main { play }
import ./scene { Scene, arrange, calling, march, spring_fair }

with scenarios, test_tabs

test "every screen fits a phone, even with a long name and a large cost" {
  set_time_limit(120s)
  play(() => {
    Scene { id, ann, .. } = spring_fair()
    arrange(ann, id, "W".repeat(80), :dry, 9_999_999.99, march(5, 9))
    if each(false, true) { ann.send(calling(id, :wet, 0)) }
    tab = ann.open_tab("/fairs/{id}")
    tab.resize(360, 800)
    for section in ["", "/arrangements", "/list", "/crew", "/settings"] {
      address: Text = "/fairs/{id}{section}"
      tab.visit(address)
      expect tab.is_visible("Spring Fair") and not tab.overflows_horizontally(css("html"))
    }
  })
}

test "clicking and typing at random breaks nothing" {
  set_time_limit(120s)
  play(() => {
    Scene { id, ann, bo, .. } = spring_fair()
    if each(false, true) { ann.send(calling(id, :dry, 0)) }
    person = if each(false, true) { ann } else { bo }
    person.open_tab("/fairs/{id}/list").run_random_steps(40)
  })
}
