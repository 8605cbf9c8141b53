// Joins a task to its options' latest reports, as the screens show it.
import ../share/catalog { Offer, Step }
import ../share/channels { Channel }
import ../share/findings { Report }
import ../share/option_id { OptionId }
import ../share/status { OptionStatus, StepStatus, TaskStatus }
import ./state { SavedReport, State, Task, version_of }

pub fn status_of(db: State, id: Str, task: Task) -> TaskStatus {
  claim result.id == id
  claim if db.tasks.row(id) == task { is_as_saved(result, db) }

  TaskStatus {
    id,
    title: task.details.title,
    summary: task.details.summary,
    service_name: db.service_of(task).name,
    is_published: task.is_published,
    steps: task.steps.map(step => step_status(db, id, step)),
  }
}

fn step_status(db: State, task_id: Str, step: Step) -> StepStatus {
  claim is_step_as_saved(result, db, task_id, step)

  options = Channel.all.filter_map(channel => {
    offer = try step.details.offer(channel)
    latest = db.reports.get(OptionId { task_id, step_id: step.id, channel }.key())
    report = report_on(offer, latest)
    (revision, stamp) = version_of(latest)
    some(OptionStatus { channel, offer, report, revision, stamp })
  })

  StepStatus { id: step.id, title: step.details.title, guidance: step.details.guidance, options }
}

// An outage counts for any address or number, and "working" only for the one that was confirmed.
pub fn report_on(offer: Offer, latest: SavedReport?) -> Report? {
  saved = try latest
  if saved.finding is :working and saved.contact != offer.contact { return none }
  Report { finding: try saved.finding, at: saved.at }
}

// ## What a screen is promised, in terms of the saved rows

// A visitor acts on the addresses and numbers that are sent with a route, and the desk sends back
// the revisions and stamps. So all of it has to be what's saved.
pub spec fn is_as_saved(shown: TaskStatus, db: State) -> Bool {
  // A new field won't compile until it's listed here.
  TaskStatus { id, title, summary, service_name, is_published, steps } = shown
  saved = db.tasks.row(id) else return false
  title == saved.details.title
    and summary == saved.details.summary
    and db.services.row(saved.service_id)?.name == service_name
    and is_published == saved.is_published
    and steps.size == saved.steps.size
    and every i in 0..steps.size { is_step_as_saved(steps[i], db, id, saved.steps[i]) }
}

spec fn is_step_as_saved(shown: StepStatus, db: State, task_id: Str, saved: Step) -> Bool {
  StepStatus { id, title, guidance, options } = shown
  id == saved.id
    and title == saved.details.title
    and guidance == saved.details.guidance
    and options.map(it => it.channel)
      == Channel.all.filter(it => saved.details.offer(it) is not none)
    and every option in options {
      latest = db.reports.row(OptionId { task_id, step_id: id, channel: option.channel }.key())
      is_for_another = latest?.finding == :working and latest?.contact != option.offer.contact
      saved.details.offer(option.channel) == option.offer
        and option.revision == (latest?.revision else 0)
        and option.stamp == (latest?.stamp else "")
        and if latest?.finding is none or is_for_another {
          option.report is none
        } else {
          option.report?.finding == latest?.finding and option.report?.at == latest?.at
        }
    }
}
