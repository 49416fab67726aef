// Any week of ticks, corrections, new times and handovers, against a plain model of the rules in
// NOTES.md for the ledger and the reminders.
import sim
import server/scenarios { Checkpoint, checkpoint, wait }
import ../share/values { Money }
import ./inbox { reminders_since }
import ./ledger
import ./main { play }
import ./outlook
import ./scene {
  Scene, calling, correct, give, march, move, own_id, restart, run_until, spring_fair, tick,
  wait_until,
}
import ./turnover

type Act = cancel | undo | correct | move | give | hand_over | restart | rest

// Times are in hours from the start of Monday, and amounts in cents. People are 0, 1 and 2.
data Booking {
  title: Text,
  cost: Int,
  free_until: Int,
  owner: Int,
  charge: Int? = none,
  is_on_bill: Bool = false,
}

// In the order that they were added.
const wet_plan: List<Booking> = [
  Booking { title: "Soup urns", cost: 4_050, free_until: 114, owner: 1 },
  Booking { title: "Marquee", cost: 60_000, free_until: 41, owner: 1 },
  Booking { title: "Village hall", cost: 25_000, free_until: 84, owner: 2 },
]

// Everything here happens a few seconds after the hour.
fn Booking.lost_at(self, hour: Int) -> Int {
  @charge else if hour < @free_until { 0 } else { @cost }
}

fn emails_at(hour: Int, plan: [Booking], organizer: Int) -> List<Text> {
  var emails = List<Text>()
  for person, name in ["Ann", "Bo", "Cy"] {
    theirs = plan
      .sorted_by(it => it.free_until)
      .filter(
        it => it.charge is none and match it.free_until - hour {
          24 => person == it.owner
          2 => person == it.owner or person == organizer
          else => false
        }
      )
    if not theirs.is_empty() {
      emails.push("{name}: {theirs.map(it => it.title).join(", ")}")
    }
  }

  emails
}

// What's already due for a time that has just been set.
fn emails_on_moving(hour: Int, moved: Booking, organizer: Int) -> List<Text> {
  var emails = List<Text>()
  left = moved.free_until - hour
  for person, name in ["Ann", "Bo", "Cy"] {
    if (person == moved.owner and 0 < left <= 24) or (person == organizer and 0 < left <= 2) {
      emails.push("{name}: {moved.title}")
    }
  }

  emails
}

fn emails_since(since: Checkpoint) -> List<Text> {
  reminders_since(since).map(it => Text(it["Mon 00:00 ".size..]))
}

test "the ledger and the reminders agree with a plain model all week" (acts: [Act; 24])
    with scenarios {
  set_time_limit(5m)
  play(() => {
    Scene { id, ann, bo, cy } = spring_fair()
    (people, called) = ([copy ann, bo, cy], sim.one_of([10, 17, 38, 41, 70, 84]))
    var plan = copy wet_plan, organizer = 0
    cost_of_call = plan.sum(it => it.lost_at(called))
    for edit it in plan { it.is_on_bill = it.free_until <= called }
    wait_until(march(1, 0) + 1h * called + 5s)
    ann.send(calling(id, :dry, Money.units(cost_of_call)))
    for hour in called + 1..120 {
      since = checkpoint()
      run_until(march(1, 0) + 1h * hour)
      expect emails_since(since) == emails_at(hour, plan, organizer)
      if hour % 5 != 0 { continue }

      (index, other, actor) = (Sim.below(3), Sim.below(3), copy people[organizer])
      var booking = copy plan[index]
      match acts[hour / 5] {
        :cancel | :correct => {
          tick(people[booking.owner], id, booking.title, :canceled)
          booking.charge = booking.lost_at(hour)
          if acts[hour / 5] is :correct {
            cents = Sim.below(booking.cost + 1)
            correct(actor, id, booking.title, Money.units(cents))
            booking.charge = cents
          }
        }
        :undo => {
          tick(actor, id, booking.title, :held)
          booking.charge = none
        }
        :move => {
          free_until =
            sim.one_of([called - 1, hour, hour + 1, hour + 2, hour + 9, hour + 24, hour + 27, 114])
          (until, before) = (march(1, 0) + 1h * free_until, checkpoint())
          var expected = List<Text>()
          if booking.charge is not none and free_until != booking.free_until {
            expect move(actor, id, booking.title, until) fails e
              and e.message.contains("Correct charge")
          } else {
            move(people[booking.owner], id, booking.title, until)
            if free_until != booking.free_until {
              booking.free_until = free_until
              expected = emails_on_moving(hour, booking, organizer)
            }
          }

          wait(5s)
          expect emails_since(before) == expected
        }
        :give => {
          give(actor, id, booking.title, people[other])
          booking.owner = other
        }
        :hand_over => {
          actor.send(Server.turnover.hand_over(id, own_id(people[other], id)))
          organizer = other
        }
        :restart => { restart() }
        :rest => {}
      }

      plan[index] = booking
      found = ann.send(Server.ledger.of(id)) else panic("it's been called")
      expect found.lost == plan.sum(it => it.lost_at(hour)) and found.cost_of_call == cost_of_call
      expect found.saved == plan.sum(it => it.cost - (it.charge else it.cost))
      since_call = plan.filter(it => not it.is_on_bill).map(it => it.lost_at(hour))
      refunds = plan.filter(it => it.is_on_bill).map(it => it.cost - (it.charge else it.cost))
      free_again = plan.filter(it => it.is_on_bill and it.charge is none and hour < it.free_until)
      expect found.lost_since_call.map(it => it.amount)
        == since_call.filter(it => it > 0).sorted().reversed()
      expect found.refunded.map(it => it.amount) == refunds.filter(it => it > 0).sorted().reversed()
      expect found.free_again.map(it => it.amount)
        == free_again.map(it => it.cost).sorted().reversed()
      expect ann.send(Server.outlook.of(id)).choices[0].quote.cost == cost_of_call
    }
  })
}
