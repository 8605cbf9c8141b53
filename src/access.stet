// Who may see and do what. Queries and mutations get their rows from these functions, and don't
// test the caller themselves.
import calls
import server/backend { User }
import server/private_rows
import ../share/timetables { Timetable }
import ./state { HistoryEntry, Service, State, Task, UndoRecord }

// ## Visitors

pub fn published_task(db: State, id: Str) -> Task {
  if db.tasks.get(id) is some(task) and task.is_published { return task }
  fail calls.not_found("We can't find that task. It may have been withdrawn.")
}

pub fn published_tasks(db: State) -> List<(Text, Task)> {
  db.tasks.all().to_list().filter(((_, task)) => task.is_published)
}

// ## Editors

// An export that takes this refuses anyone but an editor. Stet's name for those in charge would be
// confusing here, where "staff" are the people who work for a service.
pub type Editor = backend.Staff

pub fn service_to_edit(db: State, _: Editor, id: Str) -> Service {
  db.services.get(id) else fail calls.not_found("That service has been deleted.")
}

pub fn all_services(db: State, _: Editor) -> List<(Text, Service)> { db.services.all().to_list() }

pub fn all_tasks(db: State, _: Editor) -> List<(Text, Task)> { db.tasks.all().to_list() }

pub fn tasks_to_edit(db: State, _: Editor, service_id: Str) -> List<(Text, Task)> {
  db.tasks.all_with_key(it => it.service, service_id).to_list()
}

pub fn task_to_edit(db: State, _: Editor, id: Str) -> Task {
  db.tasks.get(id) else fail calls.not_found("That task has been deleted.")
}

pub fn timetables_to_edit(db: State, _: Editor, service_id: Str) -> List<(Text, Timetable)> {
  db.timetables_of(service_id)
}

pub fn timetable_to_edit(db: State, _: Editor, service_id: Str, id: Str) -> Timetable {
  db.timetables.get((service_id, id))?.details
    else fail calls.not_found("That timetable has been deleted.")
}

// ## Service staff

pub fn own_services(db: State, user: User) -> List<(Text, Service)> {
  claim every id: Text { result.any(it => it.0 == id) == db.works_for(user.id, id) }

  db.services.all().to_list().filter(((id, _)) => db.works_for(user.id, id))
}

pub fn own_tasks(db: State, user: User, service_id: Str) -> List<(Text, Task)> {
  check_works_for(db, user.id, service_id)
  db.tasks.all_with_key(it => it.service, service_id).to_list()
}

pub fn own_timetables(db: State, user: User) -> List<(Text, Timetable)> {
  own_services(db, user).flat_map(((id, _)) => db.timetables_of(id))
}

// Another service's draft gets the same refusal as a task that doesn't exist.
pub fn task_to_report_on(db: State, user_id: Str, id: Str) -> Task {
  if db.tasks.get(id) is some(task) {
    if task.is_published { check_works_for(db, user_id, task.service_id) }
    if db.works_for(user_id, task.service_id) { return task }
  }

  fail calls.not_found("That task has been deleted, or you don't work for its service.")
}

// The newest entries, with their ids.
pub fn own_history(
  db: State,
  user: User,
  service_id: Str,
  limit: Size,
) -> List<(Text, HistoryEntry)> {
  claim succeeds == db.works_for(user.id, service_id)

  // Working for one service doesn't open another's entries.
  claim before private_rows.read_as(owner) { owner == service_id }

  check_works_for(db, user.id, service_id)
  reader = private_rows.read_as(service_id)
  db.history.all().under(service_id).reversed().limit(limit).map(row => {
    stored = row.value()
    entry = stored.read(reader) else panic("an entry is filed under its owner")
    (row.key().1, copy entry)
  })
}

// Someone else's report gets the same refusal as one that's gone, so this can't tell who sent it.
pub fn own_undo_record(db: State, user_id: Str, id: Str) -> UndoRecord {
  claim succeeds == (undo_record(db, id)?.author_id == user_id)
  claim if succeeds { identical(undo_record(db, id), some(result)) }

  if db.undo_records.get(id) is some(stored)
      and stored.read(private_rows.read_as(stored.owner)) is some(record)
      and record.author_id == user_id {
    return record
  }

  fail calls.not_found("That report has already been undone, or isn't one of yours.")
}

pub spec fn undo_record(db: State, id: Str) -> UndoRecord? {
  stored = db.undo_records.row(id) else return none
  stored.read(private_rows.read_as(stored.owner))
}

fn check_works_for(db: State, user_id: Str, service_id: Str) {
  if not db.works_for(user_id, service_id) {
    fail calls.forbidden("You don't work for that service.")
  }
}
