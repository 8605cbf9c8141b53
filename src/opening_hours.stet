// How an editor keeps a service's timetables.
import calls { Edit, Seen }
import server/backend { Tx }
import ../share/timetables { Timetable }
import ./access { Editor }
import ./state { SavedTimetable, State }

pub data ListedTimetable { key id: Text, service_id: Text, timetable: Timetable }

export mutation add(
  editor: Editor,
  edit db: State,
  edit tx: Tx,
  service_id: Text,
  timetable: Timetable,
) -> Text {
  _ = access.service_to_edit(db, editor, service_id)
  id = tx.new_id()
  db.timetables.insert((service_id, id), SavedTimetable { details: timetable })
  id
}

export mutation update(
  editor: Editor,
  edit db: State,
  service_id: Text,
  id: Text,
  change: Edit<Timetable>,
) -> Timetable {
  timetable = change.over(access.timetable_to_edit(db, editor, service_id, id))
  db.timetables.put((service_id, id), SavedTimetable { details: timetable })
  timetable
}

export mutation delete(editor: Editor, edit db: State, seen: Seen<ListedTimetable>) {
  ListedTimetable { id, service_id, .. } = seen.value
  timetable = access.timetable_to_edit(db, editor, service_id, id)
  seen.check_unchanged(ListedTimetable { id, service_id, timetable })
  if db.task_using(service_id, id) is some(task) {
    fail calls.invalid("This timetable can't be deleted while “{task.details.title}” uses it.")
  }

  db.timetables.remove((service_id, id))
}
