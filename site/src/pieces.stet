// Small views that several screens draw.
import avatar { Avatar }
import ../../src/crew { Person }

pub view PersonLabel(person: Person) {
  <div class="person">
    <Avatar name={person.name}/>
    <div><strong>{person.name}</strong><small>{person.part}</small></div>
  </div>
}
