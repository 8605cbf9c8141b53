// One task in a scene, whose options are named by their step's title and their channel.
import calls { Edit }
import server/scenarios { TestClient, anonymous }
import ../../share/catalog { Offer, Step }
import ../../share/channels { Channel }
import ../../share/findings { Finding, Report, SeenOption }
import ../../share/hours_text
import ../../share/status { OptionStatus, StepStatus }
import ../overview
import ../reports
import ../tasks { Outline }
import ../visitors
import ./editing { outline_of, publish, with_offer }

// `staff` is whoever reports on it.
pub data TestTask { id: Text, service_id: Text, editor: TestClient, staff: TestClient }

// The editor reports on it too, unless someone else is given.
pub fn TestTask.new(id: Str, editor: TestClient, staff: TestClient? = none) -> TestTask {
  service_id = outline_of(editor, id).service_id
  TestTask { id, service_id, editor, staff: staff else editor }
}

// ## Editing it

pub fn TestTask.outline(self) -> Outline { outline_of(@editor, @id) }

pub fn TestTask.step(self, title: Str) -> Step {
  @outline().steps.first_where(it => it.details.title == title) else panic("there's no such step")
}

pub fn TestTask.publish(self, is_published: Bool = true) { publish(@editor, @id, is_published) }

pub fn TestTask.set_offer(self, title: Str, channel: Channel, offer: Offer) {
  saved = @step(title)
  change = Edit.of(saved.details, with_offer(saved.details, channel, offer))
  _ = @editor.send(Server.tasks.update_step(@id, saved.id, change))
}

// ## Reporting on it, even while it's a draft

pub fn TestTask.report(self, title: Str, channel: Channel, finding: Finding) {
  _ = @staff.send(Server.reports.send([@seen(title, channel)], finding))
}

pub fn TestTask.confirm_all(self) {
  options = @steps().flat_map(it => it.options.map(option => @seen_on(it, option.channel)))
  _ = @staff.send(Server.reports.send(options, :working))
}

// The option as a screen that's up to date would send it. Its step needn't have that channel.
pub fn TestTask.seen(self, title: Str, channel: Channel) -> SeenOption {
  found = @steps().first_where(it => it.title == title) else panic("there's no such step")
  @seen_on(found, channel)
}

// This keeps the latest stamp, so that only the revision can get it refused. A real old screen has
// an old stamp too, which would hide a mistake in checking the revision.
pub fn TestTask.seen_with_revision(
  self,
  title: Str,
  channel: Channel,
  revision: Int,
) -> SeenOption {
  SeenOption { ..@seen(title, channel), revision }
}

pub fn TestTask.stamp(self, step_id: Str, channel: Channel) -> Text {
  @steps().first_where(it => it.id == step_id)?.option(channel)?.stamp else ""
}

fn TestTask.steps(self) -> List<StepStatus> { @editor.send(Server.overview.one_task(@id)).steps }

fn TestTask.seen_on(self, shown: StepStatus, channel: Channel) -> SeenOption {
  option = shown.option(channel)
  SeenOption {
    task_id: @id,
    step_id: shown.id,
    channel,
    contact: option?.offer.contact else "Nowhere",
    revision: option?.revision else 0,
    stamp: option?.stamp else "",
  }
}

// ## What a visitor is told

pub fn TestTask.option(self, title: Str, channel: Channel) -> OptionStatus? {
  steps = anonymous().send(Server.visitors.route(@id, [])).task.steps
  steps.first_where(it => it.title == title)?.option(channel)
}

pub fn TestTask.latest_report(self, title: Str, channel: Channel) -> Report? {
  @option(title, channel)?.report
}

// As in "phone phone online".
pub fn TestTask.route(self, ruled_out: [Channel]) -> Text {
  route = anonymous().send(Server.visitors.route(@id, ruled_out)).route else return "no route"
  route.map(channel => channel.name).join(" ")
}

// As in "online now, phone today from 1 pm until 5 pm".
pub fn directions(task_id: Str, ruled_out: [Channel] = []) -> Text {
  advice = anonymous().send(Server.visitors.route(task_id, ruled_out))
  route = advice.route else return "no route"
  times = advice.slots.map(slot => hours_text.slot(slot, advice.hours.today))
  List.filled_by(route.size, i => "{route[i].name} {times[i]}").join(", ")
}
