// The small town that most scenes start from.
import server/scenarios { TestClient }
import ../../share/catalog { StepDetails }
import ../../share/findings { Finding, Outage }
import ../services
import ./accounts { invited, signed_in }
import ./editing { add_draft, hire, publish, step }
import ./test_task { TestTask }

// Ann works for Parking, which has one published task, "Renew a permit":
//
//               online  phone  counter
//     Apply       x       x       x
//     Pay         x       x
//     Collect     x               x
pub data Town { editor: TestClient, ann: TestClient, ann_id: Text, parking: Text, permit: TestTask }

// The label of one of the permit's tiles at the desk.
pub const pay_online = "Renew a permit: Pay online"

pub const broken: Finding = :broken(Outage { note: "Out of order." })

// Nobody has reported on anything yet.
pub fn new_town() -> Town {
  (editor, (ann, ann_id)) = (signed_in("editor"), invited("ann"))
  parking = editor.send(Server.services.add("Parking"))
  editor.send(Server.services.set_staff(parking, ann_id, true))
  id = add_draft(editor, parking, "Renew a permit", [
    step("Apply", [:online, :phone, :counter]),
    step("Pay", [:online, :phone]),
    step("Collect", [:online, :counter]),
  ])
  publish(editor, id)
  Town { editor, ann, ann_id, parking, permit: TestTask(id, editor, staff: ann) }
}

// Ann has reported that every option works.
pub fn working_town() -> Town {
  town = new_town()
  town.permit.confirm_all()
  town
}

pub fn Town.hire(self, name: Str, service_id: Str) -> TestClient { hire(@editor, name, service_id) }

// Gives Parking another published task, whose options Ann has confirmed.
pub fn Town.add_task(self, title: Str, steps: [StepDetails]) -> TestTask {
  added = TestTask(add_draft(@editor, @parking, title, steps), @editor, staff: @ann)
  added.publish()
  added.confirm_all()
  added
}
