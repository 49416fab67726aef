// The fairs that someone helps to run.
import icons { Icon }
import ../../src/fairs { Fair }
import ../../src/outlook
import ./advice
import ./layout { Shell }
import ./pieces { WeatherIcon }
import ./words

view HomeScreen() at "/" in Shell {
  live my_fairs = await Server.fairs.mine()

  <main class="flow">
    <header>
      <h1>"Your fairs"</h1>
      <a class="button primary" href="/new"><Icon name={icons.plus}/>"Plan a fair"</a>
    </header>
    if @my_fairs.is_empty() {
      <div class="empty">
        <Icon name={icons.tent}/>
        <h2>"No fairs yet"</h2>
        <p>"Plan one of your own, or ask your organizer for the link to join theirs."</p>
      </div>
    }
    <div class="fair-cards">
      for fair in @my_fairs { <FairCard fair={fair}/> }
    </div>
  </main>
}

view FairCard(fair: Fair) {
  <a class="card fair-card" href="/fairs/{fair.id}">
    <h2>{fair.details.name}</h2>
    <p class="muted">
      {words.full_time(fair.details.opens)}
      <br/>
      if fair.is_organizer { "You're the organizer" } else { "Organized by {fair.organizer}" }
    </p>
    if fair.call is some(call) {
      <p class="headline {call.weather.name}">
        <WeatherIcon weather={call.weather}/>"It's the {call.weather.name} plan"
      </p>
    } else {
      <WaitingHeadline fair={fair}/>
    }
  </a>
}

view WaitingHeadline(fair: Fair) {
  live ahead = Server.outlook.of(fair.id)

  <p class="headline both">
    <Icon name={icons.hourglass}/>
    if @ahead is some(ahead) {
      "{advice.headline(fair.details, ahead)}"
    } else {
      "Both plans are alive"
    }
  </p>
}
