// Loads the sample tasks into an empty portal.
import calls
import server/backend { Tx }
import ../share/catalog { Step }
import ../share/channels { Channel }
import ../share/findings { Finding, Outage, SeenOption }
import ./access { Editor }
import ./opening_hours { with_timetable }
import ./reports
import ./sample_tasks
import ./sample_tasks { SampleStep, SampleTask }
import ./state { SavedTimetable, Service, State, Task }

// The editor joins each service's staff, and makes its first reports as any of them would.
export mutation load(_: Editor, edit db: State, edit tx: Tx) {
  if db.services.size() > 0 {
    fail calls.invalid("The sample can only be loaded while there are no services.")
  }

  var findings = Map<SeenOption, Finding>()
  for service in sample_tasks.services() {
    invariant only_adds(old db, db, findings)

    service_id = tx.new_id()
    db.services.insert(service_id, Service { name: service.name, staff_ids: [tx.user_id] })
    timetable_ids = add_timetables(edit db, edit tx, service_id)
    for task in service.tasks {
      invariant only_adds(old db, db, findings)

      add_task(edit db, edit tx, service_id, timetable_ids, task, edit findings)
    }
  }

  reports.save(edit db, edit tx, findings.keys(), option => copy findings[option])
}

// The tasks that were there before are unchanged, and none of the findings is for one of them.
spec fn only_adds(before: State, after: State, findings: Map<SeenOption, Finding>) -> Bool {
  every id: Text {
    before.tasks.row(id) is none or after.tasks.row(id) == before.tasks.row(id)
  } and every option, _ in findings { before.tasks.row(option.task_id) is none }
}

// Returns each channel's timetable's id.
fn add_timetables(edit db: State, edit tx: Tx, service_id: Str) -> Map<Channel, Text> {
  claim identical(db.tasks, (old db).tasks) and identical(db.reports, (old db).reports)

  var ids = Map<Channel, Text>()
  for (channel, details) in sample_tasks.timetables() {
    ids[channel] = tx.new_id()
    db.timetables.insert((service_id, ids[channel]), SavedTimetable { details })
  }

  ids
}

// This also adds what to report on each of the task's options to `findings`.
fn add_task(
  edit db: State,
  edit tx: Tx,
  service_id: Str,
  timetable_ids: Map<Channel, Text>,
  task: SampleTask,
  edit findings: Map<SeenOption, Finding>,
) {
  claim every id: Text {
    (old db).tasks.row(id) is none or db.tasks.row(id) == (old db).tasks.row(id)
  }

  claim identical(db.reports, (old db).reports)
  claim every option, _ in findings {
    (old findings).has(option) or (old db).tasks.row(option.task_id) is none
  }

  task_id = tx.new_id()
  var steps = List<Step>()
  for step in task.steps {
    invariant every option, _ in findings {
      (old findings).has(option) or option.task_id == task_id
    }

    step_id = tx.new_id()
    steps.push(Step { id: step_id, details: step.details })
    for channel in Channel.all {
      offer = step.details.offer(channel) else continue
      option = SeenOption { task_id, step_id, channel, contact: offer.contact, revision: 0 }
      findings[option] = finding_for(step, channel, tx.now)
    }
  }

  var added = Task { service_id, details: task.details, steps, is_published: true }
  for channel, id in timetable_ids { added = with_timetable(added, channel, id) }
  db.tasks.insert(task_id, added)
}

fn finding_for(step: SampleStep, channel: Channel, now: Moment) -> Finding {
  (_, note) = step.outages.first_where(outage => outage.0 == channel) else return :working
  :broken(Outage { note, back_by: if channel is :online { now + 4h } else { none } })
}
