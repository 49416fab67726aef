import server/access_test { Customer }
import server/scenarios { TestClient, anonymous, checkpoint }
import server/two_worlds
import ./account { joined, mailed_code, signed_in }
import ./arrangements
import ./crew
import ./fairs
import ./ledger
import ./lists
import ./main { play }
import ./people { invited }
import ./reset
import ./scene {
  arrange, calling, correct, entry, find, link_code, march, own_id, priced, spring_fair,
}
import ./turnover

// This fails if one crew can see or change what's another's, or use what's only for staff. It finds
// each export by itself.
test "each route keeps users apart" with scenarios {
  set_time_limit(5m)
  access_test.run(play, set_up_users, [
    :shared("/_calls/account/join"),
    :shared("/_calls/reset/*"),
    // A crew's link is meant to work for whoever has it. crew.tests tries wrong and old ones.
    :shared("/_calls/crew/invitation"),
    :shared_input("/_calls/crew/join", "fair_id"),
    :shared_input("/_calls/crew/join", "code"),
    :grants_access("/_calls/crew/join"),
  ])
}

// These play a scene twice, changing only a secret, and fail if any route then sends an outsider
// something different.
test "nobody outside the crew, even an admin, can tell what's been arranged" with scenarios {
  set_time_limit(5m)
  two_worlds.run(play, worlds => {
    (fair, admin) = (spring_fair(), signed_in("admin"))
    outsiders = [joined("Mal"), copy admin, anonymous()]
    reading_link = Server.crew.invitation(fair.id, link_code(fair.ann, fair.id))
    adding = Server.arrangements.add(
      fair.id,
      entry(own_id(fair.bo, fair.id), "Fireworks", :dry, 800, march(3, 9)),
    )
    _ = worlds.secretly(owner: fair.bo, outsiders: outsiders, () => fair.bo.post_call(adding))

    // The test can't make up the rest of these calls by itself.
    for i, outsider in outsiders {
      expect outsider.send(adding) fails e and e.kind is :not_found | :signed_out
      _ = outsider.post_call(reading_link)
      expect outsider.send(Server.reset.set_password("a-guess", "a-password")) fails _

      // The code is for a new account, since using their own would sign them out.
      outsider.send(Server.reset.set_password(invitation_code(admin, "guest-{i}"), "a-password"))
    }

    _ = invitation_code(admin, "unwanted")
    unwanted = admin.send(Server.people.list()).first_where(it => it.is_invited)?.id
    admin.send(Server.people.withdraw(unwanted else panic("they've been invited")))
  })
}

fn invitation_code(admin: TestClient, name: Str) -> Text {
  since = checkpoint()
  admin.send(Server.people.invite(name, "{name}@example.com", :member))
  mailed_code(name, since)
}

test "only staff can tell what a member's email address is" with scenarios {
  set_time_limit(5m)
  two_worlds.run(play, worlds => {
    (admin, (bo, _)) = (signed_in("admin"), invited("bo"))
    _ = worlds.secretly_either(
      owner: admin,
      outsiders: [bo, anonymous()],
      () => admin.post_call(Server.people.invite("Ann", "ann@example.com", :member)),
      () => admin.post_call(Server.people.invite("Ann", "amy@example.com", :member)),
    )

    // The test can't make up this call by itself.
    for_ann = entry("ann@example.com", "Marquee", :wet, 600, march(2, 17))
    expect bo.send(Server.arrangements.add("", for_ann)) fails e and e.kind is :not_found
    expect anonymous().send(Server.arrangements.add("", for_ann)) fails e and e.kind is :signed_out
  })
}

// List what a lower role may use after `except`, so that a route that's added later is refused too.
const only_for_admins = """
  /_calls/people/* except /_calls/people/list /_calls/people/invite /_calls/people/withdraw
  /_calls/people/set_disabled
  """

// This is called for each of two crews, on one server. If the test can't make an export work, it
// prints a line to add here, and a release waits for that.
fn set_up_users(name: Str) -> Customer {
  (organizer, signed_out, admin) = (joined(name), joined("old-{name}"), signed_in("admin"))
  expect signed_out.post("/_calls/sign_out", "").status() == 204
  ((clerk, _), (leaver, leaver_id)) =
    (invited("clerk-{name}", :staff), invited("left-{name}", :staff))
  helper = joined("helper-{name}")

  run_fairs(name, organizer, helper, leaver)

  Customer {
    people: [organizer, copy helper],
    staff: [copy admin, copy clerk],
    staff_only: ["/_calls/people/*"],
    refused: [(signed_out, "/_calls/account/my_name"), (clerk, only_for_admins)],
    leavers: [(leaver, admin.new_call(Server.people.set_disabled(leaver_id, true)))],
  }
}

// Leaves one fair undecided and one called, and sends the calls that the test can't make up.
fn run_fairs(name: Str, organizer: TestClient, helper: TestClient, spare: TestClient) {
  details = fairs.Details { name: "Fair of {name}", opens: march(6, 10) }
  for is_called in [false, true] {
    id = organizer.send(Server.fairs.start("UTC", details))
    code = link_code(organizer, id)
    _ = helper.send(Server.crew.invitation(id, code))
    helper.send(Server.crew.join(id, code, "Food"))
    helper.send(Server.turnover.leave(id))
    helper.send(Server.crew.join(id, code, "Food for {name}"))
    spare.send(Server.crew.join(id, code, "Gates for {name}"))
    arrange(helper, id, "Marquee of {name}", :wet, 600, march(2, 17))
    arrange(organizer, id, "Stage of {name}", :dry, 900, march(4, 12))

    marquee = find(helper, id, "Marquee of {name}")
    if is_called {
      organizer.send(calling(id, :dry, 0))
      helper.send(Server.lists.mark(id, priced(marquee), :canceled))
      correct(helper, id, "Marquee of {name}", 25)
      _ = helper.send(Server.ledger.of(id))
    } else {
      var changed = arrangements.Details { ..marquee.details, contact: "Supplier of {name}" }
      changed.terms.need = :both
      _ = helper.send(
        Server.arrangements.update(id, marquee.id, calls.Edit.of(marquee.details, changed))
      )
    }
  }
}
