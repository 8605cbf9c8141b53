// The small town that most scenes start from.
import server/scenarios { TestClient }
import ../share/channels { Channel }
import ../share/findings { Finding, Outage, SeenOption }
import ./account { signed_in }
import ./people { invited }
import ./tasks { add_draft, outline_of, publish, step }
import ./services

// Ann works for Parking, which has one published task, "Renew a permit":
//
//               online  phone  counter
//     Apply       x       x       x
//     Pay         x       x
//     Collect     x               x
pub data Town { editor: TestClient, ann: TestClient, ann_id: Text, parking: Text, permit: Text }

pub const broken: Finding = :broken(Outage { note: "Out of order." })

// Nobody has reported on anything yet.
pub fn new_town() -> Town {
  (editor, (ann, ann_id)) = (signed_in("editor"), invited("ann"))
  parking = editor.send(Server.services.add("Parking"))
  editor.send(Server.services.set_staff(parking, ann_id, true))
  permit = add_draft(editor, parking, "Renew a permit", [
    step("Apply", [:online, :phone, :counter]),
    step("Pay", [:online, :phone]),
    step("Collect", [:online, :counter]),
  ])
  publish(editor, permit)
  Town { editor, ann, ann_id, parking, permit }
}

pub fn Town.hire(self, name: Str, service_id: Str) -> TestClient {
  (person, id) = invited(name)
  @editor.send(Server.services.set_staff(service_id, id, true))
  person
}

// One of the permit's options, as a screen would have shown it at that revision.
pub fn Town.seen(self, title: Str, channel: Channel, revision: Int) -> SeenOption {
  steps = outline_of(@editor, @permit).steps
  found = steps.first_where(it => it.details.title == title) else panic("there's no such step")
  SeenOption { task_id: @permit, step_id: found.id, channel, revision }
}
