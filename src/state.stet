// What the server saves, and the rules that it follows. Rows are held in memory, and each change is
// synced to a log on disk before the reply is sent.
import server/members
import server/private_rows { Private }
import server/saved_state
import server/store
import ../share/values { Amount, Currency, Line, Message, Title, When }
import ../share/weather { Need, Weather }
import ./costs { Terms }
import ./fixed_cost
import ./invariants
import ./roles { Role }
import ./rules

// A form shows the message that follows each `where`.
pub type UserName = Text
  where not it.is_blank() and it.char_count() <= 100, "Enter a name of up to 100 characters."

// `loss_limit` is the most that the organizer is willing to lose by waiting. It's only advice.
pub data FairDetails {
  name: Title,
  place: Line = "",
  opens: When,
  currency: Currency = :usd,
  loss_limit: Amount? = none,
}

// `message` is what the organizer had to say to the crew.
pub data WeatherCall { weather: Weather, at: Moment, message: Message = "" }

// `zone` is the time zone that the fair was started in. Its emails give times in that.
pub data Fair {
  details: FairDetails,
  organizer_id: Text,
  zone: Line = "UTC",
  call: WeatherCall? = none,
}

// Whether the call has gone against arrangements of this kind.
pub fn Fair.has_lost(self, need: Need) -> Bool {
  // The rules and the mutations both call this, so only this claim would notice a mistake in it.
  claim result
    == ((need == :dry and @call?.weather == :wet) or (need == :wet and @call?.weather == :dry))

  @call is some(call) and not need.is_needed_in(call.weather)
}

pub data FairIndexes { organizer: store.Index<Text> }

pub FairIndexes is store.Indexes<Text, Fair> {
  fn add_keys(edit self, _id: Text, fair: Fair) { @organizer.add(fair.organizer_id) }
}

// Someone on a fair's crew. Their part is what they look after, such as the food stalls.
pub data Member { part: Title }

pub data CrewIndexes { person: store.Index<Text> }

pub CrewIndexes is store.Indexes<(Text, Text), Member> {
  fn add_keys(edit self, key: (Text, Text), _member: Member) { @person.add(key.1) }
}

// `owner_id` is the member of the crew who looks after it.
pub data ArrangementDetails { title: Title, contact: Line = "", terms: Terms, owner_id: Text }

// What the supplier was last told.
pub type Status = held | confirmed | canceled

// Who marked something as canceled, and when.
pub data Marking { person_id: Text, at: Moment }

// `charge` is what the supplier kept.
pub data Cancellation { charge: Amount, marked: Marking? }

// How often a losing arrangement's last free time has changed since the call, and what it was then.
pub data Moves { count: Int, free_until_at_call: When }

// What was canceled before records were kept has no `cancellation` until its charge is corrected,
// and never has a `marked`.
pub data Arrangement {
  details: ArrangementDetails,
  status: Status = :held,
  cancellation: Cancellation? = none,
  moves: Moves? = none,
}
  where cancellation is not some(record)
    or (status == :canceled and record.charge <= details.terms.cost)

// What the call's bill goes by, so that a new time can't change it.
pub fn Arrangement.billed_terms(self) -> Terms {
  // The rules and the bill both call this, so only these claims would notice a mistake in it.
  claim result.need == @details.terms.need and result.cost == @details.terms.cost
  claim if @moves is some(moves) {
    result.free_until == moves.free_until_at_call
  } else {
    result == @details.terms
  }

  Terms { ..@details.terms, free_until: @moves?.free_until_at_call else @details.terms.free_until }
}

// What the supplier charged for canceling, or none if it isn't canceled.
pub fn Arrangement.charge(self, call: WeatherCall) -> Amount? {
  claim (result is not none) == (@status == :canceled)
  claim if result is some(charge) {
    is_on_bill = @billed_terms().is_wasted(call.weather, call.at)
    charge <= @details.terms.cost
      and charge == (@cancellation?.charge else if is_on_bill { @details.terms.cost } else { 0 })
  }

  if @status != :canceled { return none }
  if @cancellation is some(record) { return record.charge }
  if @billed_terms().loss(call.weather, call.at) > 0 { @details.terms.cost } else { 0 }
}

pub fn Arrangement.given_to(self, owner_id: Str) -> Arrangement {
  Arrangement { ..self, details: ArrangementDetails { ..@details, owner_id } }
}

// By fair and user id.
pub data ArrangementIndexes { owner: store.Index<(Text, Text)> }

pub ArrangementIndexes is store.Indexes<(Text, Text), Private<Arrangement>> {
  fn add_keys(edit self, key: (Text, Text), stored: Private<Arrangement>) {
    @owner.add((key.0, stored.read_for_index(@owner).details.owner_id))
  }
}

pub type Arrangements =
  store.Table<(Text, Text), Private<Arrangement>, store.InMemory, ArrangementIndexes>

// When to look for a called fair's reminders next. It's none once there are no more. That only
// holds from `set_at` on, which is what the clock said then. An earlier release didn't record it.
pub data Alarm { at: Moment?, set_at: Moment? = none }

pub fn Alarm.at_once(now: Moment) -> Alarm { Alarm { at: now, set_at: now } }

pub data AlarmIndexes { rings: store.Due, set_at: store.Index<Moment> }

pub AlarmIndexes is store.Indexes<Text, Alarm> {
  fn add_keys(edit self, _fair_id: Text, alarm: Alarm) {
    @rings.add(alarm.at)
    if alarm.set_at is some(time) { @set_at.add(time) }
  }
}

// The owner of each private row is its fair.
pub type State {
  // By user id. Show these to others, and not email addresses.
  pub names: store.Table<Text, UserName> = store.Table(),
  pub fairs: store.Table<Text, Fair, store.InMemory, FairIndexes> = store.Table(),  // by id
  pub join_codes: store.Table<Text, Private<Text>> = store.Table(),                 // by fair

  // By fair and user id.
  pub crew: store.Table<(Text, Text), Member, store.InMemory, CrewIndexes> = store.Table(),

  // By fair and id.
  pub arrangements: Arrangements = store.Table(),
  pub alarms: store.Table<Text, Alarm, store.InMemory, AlarmIndexes> = store.Table(),  // by fair

  // Each reminder that has gone or wasn't needed, and who it was for. By fair, arrangement and
  // kind. An arrangement's are removed when its time moves.
  pub settled_reminders: store.Table<(Text, Text, Text), Text> = store.Table(),
}

pub State is store.Tables

pub fn State.looks_after_any(self, fair_id: Str, person_id: Str) -> Bool {
  claim result == any key: (Text, Text) {
    key.0 == fair_id
      and @arrangements.row(key) is some(stored)
      and stored.read(private_rows.read_as(stored.owner))?.details.owner_id == person_id
  }

  @arrangements.count_by(it => it.owner, (fair_id, person_id)) > 0
}

pub const database = saved_state.Database<State>.new()

// Users sign in with an email address that they've shown is theirs. Their session is in a cookie.
pub const store_options: saved_state.Options = saved_state.Options {
  members: members.Options {
    token_transport: :cookie,
    names: :confirmed_emails,
    // So that an admin who leaves can be removed by another. Any admin can then demote or disable
    // the rest, so say that in your README.
    top_role: Role.admin.rank(),
  },
  // Each change keeps its key and its reply in memory for a day, even if it adds no row.
  max_idempotency_keys_per_caller: 5_000,
}

pub State is saved_state.Stored {
  keeps_members = true
  keeps_jobs = true
  staff_role = Role.staff.rank()  // The lowest rank for an export that takes `Staff`.

  // This runs after every change, whichever mutation, job or sign-up made it. If a rule is broken,
  // nothing is saved. The rules have the same groups and names as in rules.stet. To add one, copy
  // one of its group, and test it in state.tests.
  fn rules(before: State, after: State, edit tx: saved_state.Tx) {
    // A new table won't compile until it's listed here. Give it a rule in rules.stet.
    State {
      names,
      fairs: _,
      join_codes: _,
      crew: _,
      arrangements: _,
      alarms: _,
      settled_reminders: _,
    } = after

    // ## Who may change what

    only_own_name = names.all_changes(before.names, (member_id, _, _) => member_id == tx.user_id)
    tx.guard_rule(
      "only staff can set someone else's name",
      only_own_name or tx.role >= Role.staff.rank(),
    )

    only_organizer_changes_fair = tx.keeps_rule(
      "only its organizer changes a fair or makes its call",
      rules.only_organizer_changes_fair(before, after, tx.user_id),
    )
    proved require only_organizer_changes_fair

    organizers_stay_within_quota = tx.keeps_rule(
      "nobody takes on more than 100 fairs",
      rules.organizers_stay_within_quota(before, after),
    )
    proved require organizers_stay_within_quota

    people_join_by_themselves = tx.keeps_rule(
      "people join by themselves, and only the organizer takes someone else off the crew",
      rules.people_join_by_themselves(before, after, tx.user_id),
    )
    proved require people_join_by_themselves

    only_owner_or_organizer_changes_arrangement = tx.keeps_rule(
      "an arrangement is only changed by its owner or the organizer",
      rules.only_owner_or_organizer_changes_arrangement(before, after, tx.user_id),
    )
    proved require only_owner_or_organizer_changes_arrangement

    // ## The call and its cost

    call_is_final = tx.keeps_rule(
      "a call is made once, and can't be changed or backdated",
      rules.call_is_final(before, after, tx.now),
    )
    proved require call_is_final

    losing_plan_is_closed = tx.keeps_rule(
      "nothing joins the losing plan, leaves it or changes what it's billed by",
      rules.losing_plan_is_closed(before, after),
    )
    proved require losing_plan_is_closed

    // ## Confirming

    losers_are_not_confirmed = tx.keeps_rule(
      "nobody confirms an arrangement from the losing plan",
      rules.losers_are_not_confirmed(before, after),
    )
    proved require losers_are_not_confirmed

    confirmed_rows_keep_name_and_cost = tx.keeps_rule(
      "outside the losing plan, what's confirmed keeps its name and cost",
      rules.confirmed_rows_keep_name_and_cost(before, after),
    )
    proved require confirmed_rows_keep_name_and_cost

    confirmed_rows_keep_currency = tx.keeps_rule(
      "nothing stays confirmed in a new currency",
      rules.confirmed_rows_keep_currency(before, after),
    )
    proved require confirmed_rows_keep_currency

    // ## Canceling

    only_losers_are_canceled = tx.keeps_rule(
      "nothing that the fair may need is canceled",
      rules.only_losers_are_canceled(before, after),
    )
    proved require only_losers_are_canceled

    cancellations_are_recorded = tx.keeps_rule(
      "a cancellation records who, when and the charge, and keeps who and when",
      rules.cancellations_are_recorded(before, after, tx.user_id, tx.now),
    )
    proved require cancellations_are_recorded

    canceled_rows_keep_their_time = tx.keeps_rule(
      "what's canceled keeps its last free time",
      rules.canceled_rows_keep_their_time(before, after),
    )
    proved require canceled_rows_keep_their_time

    fairs_outlast_their_savings = tx.keeps_rule(
      "a called fair isn't deleted while canceling could still save money",
      rules.fairs_outlast_their_savings(before, after, tx.now),
    )
    proved require fairs_outlast_their_savings

    // ## Emailing a list

    new_work_is_owed_an_email = tx.keeps_rule(
      "after the call, new work from someone else is owed an email",
      rules.new_work_is_owed_an_email(before, after, tx),
    )
    proved require new_work_is_owed_an_email

    // ## Alarms and reminders

    calls_set_alarms = tx.keeps_rule(
      "a call sets the alarm for its reminders",
      rules.calls_set_alarms(before, after, tx.now),
    )
    proved require calls_set_alarms

    alarms_are_dated = tx.keeps_rule(
      "an alarm records when it was set",
      rules.alarms_are_dated(before, after, tx.now),
    )
    proved require alarms_are_dated

    moves_restart_reminders = tx.keeps_rule(
      "each change of a losing time is counted, and starts its reminders afresh",
      rules.moves_restart_reminders(before, after, tx.now),
    )
    proved require moves_restart_reminders

    reminders_stay_settled = tx.keeps_rule(
      "a reminder that's settled stays so, until its time moves",
      rules.reminders_stay_settled(before, after),
    )
    proved require reminders_stay_settled

    // ## What follows from them

    // The cost of a call never changes, as fixed_cost.stet goes on to prove.
    if not tx.skips_proof {
      proved require fixed_cost.calls_and_losses_are_kept(before, after)
    }
  }

  // This runs after the rules. A start runs it too, on all the rows that an upgrade has converted
  // or another release has saved, and the server doesn't start if one is broken.
  fn invariants(before: State, after: State, edit checks: saved_state.Checks) {
    organizers_pass = invariants.keeps_organizers_on_crew(before, after)
    kept_organizers = checks.keeps_rule("a fair's organizer is on its crew", organizers_pass)
    proved require kept_organizers

    owners_pass = invariants.keeps_owners_on_crew(before, after)
    kept_owners = checks.keeps_rule(
      "an arrangement belongs to its fair, and to someone on that crew",
      owners_pass,
    )
    proved require kept_owners

    crews_pass = invariants.keeps_crews_with_fairs(before, after)
    kept_crews = checks.keeps_rule("a crew's fair exists", crews_pass)
    proved require kept_crews

    codes_pass = invariants.keeps_codes_with_fairs(before, after)
    kept_codes =
      checks.keeps_rule("each fair has its own link to join, and there are no others", codes_pass)
    proved require kept_codes

    statuses_pass = invariants.keeps_canceled_rows_lost(before, after)
    kept_statuses =
      checks.keeps_rule("a canceled arrangement is from the losing plan", statuses_pass)
    proved require kept_statuses

    moves_pass = invariants.keeps_moved_rows_lost(before, after)
    kept_moves = checks.keeps_rule("a moved time is from the losing plan", moves_pass)
    proved require kept_moves

    reminders_pass = invariants.keeps_reminders_with_fairs(before, after)
    kept_reminders = checks.keeps_rule("an alarm's or a reminder's fair exists", reminders_pass)
    proved require kept_reminders

    prove if checks.have_passed() {
      organizers_pass
        and owners_pass
        and crews_pass
        and codes_pass
        and statuses_pass
        and moves_pass
        and reminders_pass
    }

    // So the saved rows are always valid, and other proofs may rest on that.
    proved require if invariants.is_valid(before) and checks.have_passed() {
      invariants.is_valid(after)
    }
  }
}
