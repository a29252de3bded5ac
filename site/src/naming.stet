// Anyone can choose any name, so wherever a curator picks a person, their address is shown too.
import ../../src/access { Duty }
import ../../src/people { Person }

// Gives just the name of someone who isn't `known`.
pub fn label(known: [Person], id: Str, name: Str) -> Text {
  person = known.first_where(it => it.id == id) else return name
  with_address(person)
}

pub fn with_address(person: Person) -> Text { "{person.name} ({person.email})" }

// Draws `content` with the people whose addresses the viewer may see. A reviewer may see none.
pub view KnownPeople(duty: Duty, content: view(List<Person>)) {
  match duty {
    :curator => <Everyone content={content}/>
    :reviewer => content([])
  }
}

view Everyone(content: view(List<Person>)) {
  live everyone = Server.people.list()

  content(@everyone else [])
}
