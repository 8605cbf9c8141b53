// How an editor writes a task and breaks it into steps.
import calls { Edit, Seen }
import unicode
import server/backend { Tx }
import ../share/catalog { Step, StepDetails, TaskDetails }
import ./access { Editor }
import ./state { State, Task }

pub data Outline {
  id: Text,
  service_id: Text,
  details: TaskDetails,
  steps: List<Step>,
  is_published: Bool,
}

fn Outline.new(id: Str, task: Task) -> Outline {
  Outline {
    id,
    service_id: task.service_id,
    details: task.details,
    steps: task.steps,
    is_published: task.is_published,
  }
}

export query outline(editor: Editor, db: State, id: Text) -> Outline {
  Outline(id, access.task_to_edit(db, editor, id))
}

// A report belongs to its step's id, so an edit that dropped a step, or gave it another id, would
// lose an outage without breaking the store's rules. Each edit therefore claims which steps it
// keeps.
spec fn steps_of(db: State, id: Str) -> [Step] { db.tasks.row(id)?.steps else [] }

// ## Tasks

export mutation add(
  editor: Editor,
  edit db: State,
  edit tx: Tx,
  service_id: Text,
  details: TaskDetails,
) -> Text {
  _ = access.service_to_edit(db, editor, service_id)
  id = tx.new_id()
  db.tasks.insert(id, Task { service_id, details })
  id
}

export mutation update(
  editor: Editor,
  edit db: State,
  id: Text,
  change: Edit<TaskDetails>,
) -> TaskDetails {
  claim db.tasks.differs_only_at((old db).tasks, id)
  claim steps_of(db, id) == steps_of(old db, id)

  var task = access.task_to_edit(db, editor, id)
  task.details = change.over(task.details)
  db.tasks.put(id, task)
  task.details
}

export mutation set_published(
  editor: Editor,
  edit db: State,
  seen: Seen<Outline>,
  is_published: Bool,
) {
  claim db.tasks.differs_only_at((old db).tasks, seen.value.id)
  claim steps_of(db, seen.value.id) == steps_of(old db, seen.value.id)
  claim if succeeds { db.tasks.row(seen.value.id)?.is_published == is_published }

  id = seen.value.id
  task = access.task_to_edit(db, editor, id)
  seen.check_unchanged(Outline(id, task))
  if is_published and task.steps.is_empty() {
    fail calls.invalid("Add a step before you publish this task.")
  }

  db.tasks.put(id, Task { ..task, is_published })
}

export mutation delete(editor: Editor, edit db: State, seen: Seen<Outline>) {
  claim db.tasks.differs_only_at((old db).tasks, seen.value.id)
  claim if succeeds { db.tasks.row(seen.value.id) is none }

  id = seen.value.id
  task = access.task_to_edit(db, editor, id)
  seen.check_unchanged(Outline(id, task))
  db.tasks.remove(id)
  for step in task.steps { db.remove_reports(id, step.id) }
}

// ## Steps

export mutation add_step(
  editor: Editor,
  edit db: State,
  edit tx: Tx,
  id: Text,
  details: StepDetails,
) {
  claim db.tasks.differs_only_at((old db).tasks, id)
  claim if succeeds {
    steps_of(db, id).last() is some(added)
      and added.details == details
      and steps_of(db, id) == steps_of(old db, id) + [added]
  }

  var task = access.task_to_edit(db, editor, id)
  check_web_address(details)
  check_timetables(db, task.service_id, details)
  task.steps.push(Step { id: tx.new_id(), details })
  db.tasks.put(id, task)
}

export mutation update_step(
  editor: Editor,
  edit db: State,
  id: Text,
  step_id: Text,
  change: Edit<StepDetails>,
) -> StepDetails {
  claim db.tasks.differs_only_at((old db).tasks, id)
  claim steps_of(db, id).size == steps_of(old db, id).size and every i in 0..steps_of(db, id).size {
    (was, now) = (steps_of(old db, id)[i], steps_of(db, id)[i])
    now.id == was.id and (now == was or was.id == step_id)
  }

  var task = access.task_to_edit(db, editor, id)
  position = position_of(task.steps, step_id)
  saved = task.steps[position].details
  details = change.over(saved)
  if details.online?.contact != saved.online?.contact { check_web_address(details) }
  check_timetables(db, task.service_id, details)
  task.steps[position].details = details
  db.tasks.put(id, task)
  details
}

// Puts a step just before another, or else last.
export mutation move_step(editor: Editor, edit db: State, id: Text, step_id: Text, before: Text?) {
  claim db.tasks.differs_only_at((old db).tasks, id)
  claim is_permutation(steps_of(db, id), steps_of(old db, id))

  task = access.task_to_edit(db, editor, id)
  var steps = copy task.steps
  step = steps.remove(position_of(steps, step_id))
  steps.insert(if before is some(next_id) { position_of(steps, next_id) } else { steps.size }, step)
  db.tasks.put(id, Task { ..task, steps })
}

export mutation remove_step(editor: Editor, edit db: State, id: Text, seen: Seen<Step>) {
  claim db.tasks.differs_only_at((old db).tasks, id)
  claim if succeeds {
    steps_of(db, id) == steps_of(old db, id).filter(it => it.id != seen.value.id)
  }

  var task = access.task_to_edit(db, editor, id)
  position = position_of(task.steps, seen.value.id)
  seen.check_unchanged(task.steps[position])
  if task.is_published and task.steps.size == 1 {
    fail calls.invalid("A published task needs a step. Add another, or unpublish it first.")
  }

  task.steps.retain(step => step.id != seen.value.id)
  db.tasks.put(id, task)
  db.remove_reports(id, seen.value.id)
}

// StepDetails has already made sure that it starts with https://.
fn check_web_address(details: StepDetails) {
  offer = details.online else return
  (_, rest) = offer.contact.cut_text("://")
  (start, _) =
    unicode.split_prefix_where(rest else "", c => unicode.is_letter(c) or unicode.is_digit(c))
  if start.is_empty() or unicode.words(offer.contact) != [offer.contact] {
    message = "After https://, a web address needs a letter or a digit, and no spaces."
    fail calls.invalid(message, field: "online.contact")
  }
}

fn check_timetables(db: State, service_id: Str, details: StepDetails) {
  if details.timetable_ids().any(id => not db.timetables.has((service_id, id))) {
    fail calls.invalid("That timetable has been deleted, or belongs to another service.")
  }
}

fn position_of(steps: [Step], step_id: Str) -> Size {
  steps.find_where(step => step.id == step_id)
    else fail calls.invalid("That step has been removed.")
}
