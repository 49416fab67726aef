// Where the organizer's link leads. Its code follows a #, which keeps it out of servers' logs.
import router
import ../../src/crew { Invitation }
import ./layout { Field, Shell }
import ./words

view JoinScreen(fair_id: Text) at "/join/{fair_id}" in Shell {
  live invitation = Server.crew.invitation(fair_id, router.fragment())

  <title>"Join a crew"</title>
  <main class="flow narrow">
    if @invitation is some(invitation) {
      <JoinForm fair_id={fair_id} invitation={invitation}/>
    } else if @invitation.failure is some(refusal) {
      <p class="alert warning">{refusal.message}</p>
      <a href="/">"Go to your fairs"</a>
    }
  </main>
}

view JoinForm(fair_id: Text, invitation: Invitation) {
  <hgroup>
    <h1>"Join the crew of {invitation.fair_name}"</h1>
    <p>"{invitation.organizer} is organizing it, for {words.full_time(invitation.opens)}."</p>
  </hgroup>
  <form
    class="card"
    on.submit={
      await Server.crew.join(fair_id, router.fragment(), form)
      router.push("/fairs/{fair_id}/arrangements")
    }
  >
    if invitation.has_joined {
      <p>"You're on this crew."</p>
      <a class="button primary" href="/fairs/{fair_id}">"Open the fair"</a>
    } else {
      <Field
        label="Your part"
        name="part"
        hint="Such as food stalls, the stage or parking."
        required
      />
      <button class="primary">"Join the crew"</button>
    }
  </form>
}
