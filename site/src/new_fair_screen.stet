// Starting a fair.
import editing { Draft }
import locale
import router
import ../../share/values { Line }
import ../../src/fairs { Details }
import ./fair_fields { FairFields }
import ./layout { Shell }

view NewFairScreen() at "/new" in Shell {
  var draft = Draft<Details>.blank()

  <title>"Plan a fair"</title>
  <main class="flow narrow">
    <hgroup>
      <h1>"Plan a fair"</h1>
      <p>"You'll be its organizer, the one person who calls the weather."</p>
    </hgroup>
    <form
      class="card"
      edits={edit @draft}
      key={1}
      on.submit={
        id = await Server.fairs.start(Line.of(locale.zone_name() else "") else "", form)
        router.push("/fairs/{id}")
      }
    >
      <FairFields fair={edit @draft}/>
      <footer>
        <button type="button" on.click={router.push("/")}>"Back"</button>
        <button class="primary">"Start planning"</button>
      </footer>
    </form>
  </main>
}
