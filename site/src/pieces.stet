// Small views that several screens draw.
import avatar { Avatar }
import icons { Icon }
import ../../share/weather { Need, Weather }
import ../../src/crew { Person }

pub view PersonLabel(person: Person) {
  <div class="person">
    <Avatar name={person.name}/>
    <div><strong>{person.name}</strong><small>{person.part}</small></div>
  </div>
}

pub view WeatherIcon(weather: Weather) {
  <Icon name={if weather is :dry { icons.sun } else { icons.cloud_rain }}/>
}

pub view NeedIcon(need: Need) {
  match need {
    :dry => <WeatherIcon weather={:dry}/>
    :wet => <WeatherIcon weather={:wet}/>
    :both => <Icon name={icons.cloud_sun_rain}/>
  }
}

pub view NeedBadge(need: Need) {
  <span class="badge need {need.name}"><NeedIcon need={need}/>{need.label}</span>
}
