// How an editor keeps a service's timetables.
import calls { Edit, Seen }
import server/backend { Now, Tx }
import ../share/catalog { Offer, Step, StepDetails }
import ../share/channels { Channel }
import ../share/hours { Hours }
import ../share/timetables { Timetable }
import ./access { Editor }
import ./site_clock
import ./state { SavedTimetable, State, Task }

pub data ListedTimetable { key id: Text, service_id: Text, timetable: Timetable }

pub data OptionHours { channel: Channel, timetable_id: Text? }

// `options` has all of the service's, including those of drafts.
pub data ServiceHours {
  name: Text,
  zone: Text,
  today: Int,
  timetables: List<ListedTimetable>,
  options: List<OptionHours>,
}

export query of_service(editor: Editor, db: State, now: Now, service_id: Text) -> ServiceHours {
  clock = site_clock.at(now)
  steps = access.tasks_to_edit(db, editor, service_id).flat_map(((_, task)) => task.steps)
  ServiceHours {
    name: access.service_to_edit(db, editor, service_id).name,
    zone: clock.zone.name,
    today: clock.today(),
    timetables: listed(db, editor, service_id),
    options: steps.flat_map(step => Channel.all.filter_map(channel => {
      step.details.offer(channel).map(it => OptionHours { channel, timetable_id: it.timetable_id })
    })),
  }
}

// The timetables that a task's options could have.
export query for_task(editor: Editor, db: State, now: Now, task_id: Text) -> Hours {
  claim if succeeds {
    any site_clock.at(asked) returned clock { asked == now and clock.is_timely(result) }
  }

  service_id = access.task_to_edit(db, editor, task_id).service_id
  site_clock.at(now).hours(access.timetables_to_edit(db, editor, service_id))
}

pub fn listed(db: State, editor: Editor, service_id: Str) -> List<ListedTimetable> {
  access.timetables_to_edit(db, editor, service_id)
    .map(((id, timetable)) => ListedTimetable { id, service_id, timetable })
}

export mutation add(
  editor: Editor,
  edit db: State,
  edit tx: Tx,
  service_id: Text,
  timetable: Timetable,
) -> Text {
  _ = access.service_to_edit(db, editor, service_id)
  id = tx.new_id()
  db.timetables.insert((service_id, id), SavedTimetable { details: timetable })
  id
}

export mutation update(
  editor: Editor,
  edit db: State,
  service_id: Text,
  id: Text,
  change: Edit<Timetable>,
) -> Timetable {
  timetable = change.over(access.timetable_to_edit(db, editor, service_id, id))
  db.timetables.put((service_id, id), SavedTimetable { details: timetable })
  timetable
}

export mutation delete(editor: Editor, edit db: State, seen: Seen<ListedTimetable>) {
  check_as_seen(db, editor, seen)
  ListedTimetable { id, service_id, .. } = seen.value
  if db.task_using(service_id, id) is some(task) {
    fail calls.invalid("This timetable can't be deleted while “{task.details.title}” uses it.")
  }

  db.timetables.remove((service_id, id))
}

// Gives it to each of its service's options on that channel that has none. Returns how many.
export mutation give_to_all(
  editor: Editor,
  edit db: State,
  seen: Seen<ListedTimetable>,
  channel: Channel,
) -> Int {
  claim if succeeds {
    every task_id: Text {
      if (old db).tasks.row(task_id) is some(was) and was.service_id == seen.value.service_id {
        db.tasks.row(task_id) is some(task) and is_given(was, task, channel, seen.value.id)
      } else {
        db.tasks.row(task_id) == (old db).tasks.row(task_id)
      }
    }
  }

  check_as_seen(db, editor, seen)
  ListedTimetable { id, service_id, .. } = seen.value
  var given = 0
  own_tasks = access.tasks_to_edit(db, editor, service_id)
  for done, (task_id, task) in own_tasks {
    invariant every i in 0..done {
      db.tasks.row(own_tasks[i].0) is some(it) and is_given(own_tasks[i].1, it, channel, id)
    }

    invariant every other: Text {
      (old db).tasks.row(other)?.service_id == service_id
        or db.tasks.row(other) == (old db).tasks.row(other)
    }

    given += task.steps.count(step => lacks_timetable(step.details.offer(channel)))
    db.tasks.put(task_id, with_timetable(task, channel, id))
  }

  given
}

// Nothing else about the task has changed, so its reports still count.
spec fn is_given(was: Task, task: Task, channel: Channel, id: Str) -> Bool {
  (task.service_id, task.details, task.is_published)
      == (was.service_id, was.details, was.is_published)
    and task.steps.size == was.steps.size
    and every i in 0..task.steps.size {
      (before, after) = (was.steps[i].details, task.steps[i].details)
      task.steps[i].id == was.steps[i].id
        and after.title == before.title
        and after.guidance == before.guidance
        and every it: Channel {
          if it == channel and before.offer(it) is some(offer) and offer.timetable_id is none {
            after.offer(it) == Offer { ..offer, timetable_id: id }
          } else {
            after.offer(it) == before.offer(it)
          }
        }
    }
}

pub fn with_timetable(task: Task, channel: Channel, id: Str) -> Task {
  claim is_given(task, result, channel, id)

  Task {
    ..task,
    steps: task.steps.map(step => Step {
      id: step.id,
      details: given_to(step.details, channel, id),
    }),
  }
}

fn given_to(details: StepDetails, channel: Channel, id: Str) -> StepDetails {
  had = details.offer(channel) else return details
  offer = Offer { ..had, timetable_id: had.timetable_id else id }
  match channel {
    :online => StepDetails { ..details, online: offer }
    :phone => StepDetails { ..details, phone: offer }
    :counter => StepDetails { ..details, counter: offer }
  }
}

fn lacks_timetable(offer: Offer?) -> Bool { offer is some(it) and it.timetable_id is none }

fn check_as_seen(db: State, editor: Editor, seen: Seen<ListedTimetable>) {
  ListedTimetable { id, service_id, .. } = seen.value
  timetable = access.timetable_to_edit(db, editor, service_id, id)
  seen.check_unchanged(ListedTimetable { id, service_id, timetable })
}
