// What an editor does to set a scene up.
import calls { Seen }
import server/scenarios { TestClient }
import ../../share/catalog { Offer, StepDetails, TaskDetails }
import ../../share/channels { Channel }
import ../../share/timetables { Timetable }
import ../opening_hours { ListedTimetable }
import ../services
import ../tasks { Outline }
import ./accounts { invited }

// A step that can be done by these channels.
pub fn step(title: Str, channels: [Channel]) -> StepDetails {
  StepDetails {
    title,
    online: if channels.has(:online) {
      Offer { contact: "https://town.example/apply" }
    } else {
      none
    },
    phone: if channels.has(:phone) { Offer { contact: "555 0100", hours: "9 to 5" } } else { none },
    counter: if channels.has(:counter) { Offer { contact: "Town Hall" } } else { none },
  }
}

pub fn with_offer(take details: StepDetails, channel: Channel, offer: Offer) -> StepDetails {
  match channel {
    :online => details.online = offer
    :phone => details.phone = offer
    :counter => details.counter = offer
  }

  details
}

// Returns the draft's id.
pub fn add_draft(editor: TestClient, service_id: Str, title: Str, steps: [StepDetails]) -> Text {
  id = editor.send(Server.tasks.add(service_id, TaskDetails { title }))
  for details in steps { editor.send(Server.tasks.add_step(id, details)) }
  id
}

pub fn outline_of(editor: TestClient, id: Str) -> Outline { editor.send(Server.tasks.outline(id)) }

pub fn publish(editor: TestClient, id: Str, is_published: Bool = true) {
  editor.send(Server.tasks.set_published(Seen.of(outline_of(editor, id)), is_published))
}

pub fn add_timetable(editor: TestClient, service_id: Str, timetable: Timetable) -> ListedTimetable {
  id = editor.send(Server.opening_hours.add(service_id, timetable))
  ListedTimetable { id, service_id, timetable }
}

pub fn service_id_of(editor: TestClient, name: Str) -> Text {
  editor.send(Server.services.list()).first_where(it => it.name == name)?.id
    else panic("there's no such service")
}

// Returns someone new, who works for that service.
pub fn hire(editor: TestClient, name: Str, service_id: Str) -> TestClient {
  (person, id) = invited(name)
  editor.send(Server.services.set_staff(service_id, id, true))
  person
}
