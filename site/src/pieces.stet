// Small views that several screens draw.
import avatar { Avatar }
import icons { Icon }
import ../../share/weather { Need, Weather }
import ../../src/crew { Person }
import ../../src/fairs { WeatherCall }
import ./words

pub view PersonLabel(person: Person) {
  <div class="person">
    <Avatar name={person.name}/>
    <div><strong>{person.name}</strong><small>{person.part}</small></div>
  </div>
}

pub view WeatherIcon(weather: Weather) {
  <Icon name={if weather is :dry { icons.sun } else { icons.cloud_rain }}/>
}

pub view NeedIcon(need: Need) {
  match need {
    :dry => <WeatherIcon weather={:dry}/>
    :wet => <WeatherIcon weather={:wet}/>
    :both => <Icon name={icons.cloud_sun_rain}/>
  }
}

pub view NeedBadge(need: Need) {
  <span class="badge need {need.name}"><NeedIcon need={need}/>{need.label}</span>
}

pub view CallBanner(call: WeatherCall) {
  <div class="call-banner {call.weather.name}" role="status">
    <WeatherIcon weather={call.weather}/>
    <div>
      <h2>"It's the {call.weather.name} plan"</h2>
      <p>"The weather was called on {words.time(call.at)}."</p>
      if not call.message.is_blank() { <p class="message">"“{call.message.trim()}”"</p> }
    </div>
  </div>
}
