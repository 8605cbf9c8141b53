// The small town that most scenes start from.
import calls { Edit }
import server/scenarios { TestClient, anonymous }
import ../../share/catalog { Offer, Step }
import ../../share/channels { Channel }
import ../../share/findings { Finding, Outage, Report, SeenOption }
import ../../share/status { OptionStatus }
import ../overview
import ../reports
import ../services
import ../tasks
import ../visitors
import ./accounts { invited, signed_in }
import ./editing { add_draft, hire, outline_of, publish, step, with_offer }

// Ann works for Parking, which has one published task, "Renew a permit":
//
//               online  phone  counter
//     Apply       x       x       x
//     Pay         x       x
//     Collect     x               x
pub data Town { editor: TestClient, ann: TestClient, ann_id: Text, parking: Text, permit: Text }

// The label of that option's tile.
pub const pay_online = "Renew a permit: Pay online"

pub const broken: Finding = :broken(Outage { note: "Out of order." })

// Nobody has reported on anything yet.
pub fn new_town() -> Town {
  (editor, (ann, ann_id)) = (signed_in("editor"), invited("ann"))
  parking = editor.send(Server.services.add("Parking"))
  editor.send(Server.services.set_staff(parking, ann_id, true))
  permit = add_draft(editor, parking, "Renew a permit", [
    step("Apply", [:online, :phone, :counter]),
    step("Pay", [:online, :phone]),
    step("Collect", [:online, :counter]),
  ])
  publish(editor, permit)
  Town { editor, ann, ann_id, parking, permit }
}

// Ann has reported that every option works.
pub fn working_town() -> Town {
  town = new_town()
  confirm_all(town.ann, town.permit)
  town
}

pub fn confirm_all(staff: TestClient, task_id: Str) {
  steps = anonymous().send(Server.visitors.route(task_id, [])).task.steps
  options = steps.flat_map(it => it.options.map(option => {
    SeenOption {
      task_id,
      step_id: it.id,
      channel: option.channel,
      contact: option.offer.contact,
      revision: 0,
    }
  }))

  _ = staff.send(Server.reports.send(options, :working))
}

pub fn Town.hire(self, name: Str, service_id: Str) -> TestClient { hire(@editor, name, service_id) }

fn Town.step(self, title: Str) -> Step {
  outline_of(@editor, @permit).steps.first_where(it => it.details.title == title)
    else panic("there's no such step")
}

// The editor changes one of the permit's options.
pub fn Town.set_offer(self, title: Str, channel: Channel, offer: Offer) {
  saved = @step(title)
  change = Edit.of(saved.details, with_offer(saved.details, channel, offer))
  _ = @editor.send(Server.tasks.update_step(@permit, saved.id, change))
}

// One of the permit's options, as it's shown now, but at that revision.
pub fn Town.seen(self, title: Str, channel: Channel, revision: Int) -> SeenOption {
  saved = @step(title)
  contact = saved.details.offer(channel)?.contact else "Nowhere"
  stamp = @stamp(saved.id, channel)
  SeenOption { task_id: @permit, step_id: saved.id, channel, contact, revision, stamp }
}

pub fn Town.stamp(self, step_id: Str, channel: Channel) -> Text {
  steps = @editor.send(Server.overview.one_task(@permit)).steps
  steps.first_where(it => it.id == step_id)?.option(channel)?.stamp else ""
}

// Ann reports from a screen that's up to date.
pub fn Town.report(self, title: Str, channel: Channel, finding: Finding) {
  _ = @ann.send(Server.reports.send([@latest(title, channel)], finding))
}

pub fn Town.latest(self, title: Str, channel: Channel) -> SeenOption {
  @seen(title, channel, @option(title, channel)?.revision else 0)
}

pub fn Town.option(self, title: Str, channel: Channel) -> OptionStatus? {
  steps = anonymous().send(Server.visitors.route(@permit, [])).task.steps
  steps.first_where(it => it.title == title)?.option(channel)
}

pub fn Town.latest_report(self, title: Str, channel: Channel) -> Report? {
  @option(title, channel)?.report
}

// What a visitor is told, as in "phone phone online".
pub fn Town.route(self, ruled_out: [Channel]) -> Text {
  route = anonymous().send(Server.visitors.route(@permit, ruled_out)).route else return "no route"
  route.map(channel => channel.name).join(" ")
}
