// The editor's list of services, and who works for each.
import calls { Edit, Seen }
import unicode
import server/backend { Tx }
import ./access { Editor }
import ./opening_hours { ListedTimetable }
import ./state { Name, Service, State }

// A service's timetables go with it. They're here so that an old screen can't delete a new one.
pub data ListedService {
  key id: Text,
  name: Name,
  staff_ids: List<Text>,
  timetables: List<ListedTimetable>,
}

fn ListedService.new(
  db: State,
  editor: Editor,
  service_id: Str,
  service: Service,
) -> ListedService {
  ListedService {
    id: service_id,
    name: service.name,
    staff_ids: service.staff_ids,
    timetables: opening_hours.listed(db, editor, service_id),
  }
}

export query list(editor: Editor, db: State) -> List<ListedService> {
  access.all_services(db, editor)
    .map(((id, service)) => ListedService(db, editor, id, service))
    .sorted_by(service => unicode.lower(service.name))
}

export mutation add(_: Editor, edit db: State, edit tx: Tx, name: Name) -> Text {
  id = tx.new_id()
  check_name_is_free(db, id, name)
  db.services.insert(id, Service { name })
  id
}

export mutation rename(editor: Editor, edit db: State, id: Text, name: Edit<Name>) -> Name {
  var service = access.service_to_edit(db, editor, id)
  service.name = name.over(service.name)
  check_name_is_free(db, id, service.name)
  db.services.put(id, service)
  service.name
}

export mutation delete(editor: Editor, edit db: State, seen: Seen<ListedService>) {
  id = seen.value.id
  seen.check_unchanged(ListedService(db, editor, id, access.service_to_edit(db, editor, id)))
  if db.tasks.count_by(it => it.service, id) > 0 {
    fail calls.invalid("Delete this service's tasks first.")
  }

  db.services.remove(id)
  for key in db.timetables.all().under(id).keys() { db.timetables.remove(key) }
  for key in db.history.all().under(id).keys() { db.history.remove(key) }
  for key in db.undo_records.all_with_key(it => it.service, id).keys() {
    db.remove_undo_record(key)
  }
}

export mutation set_staff(
  editor: Editor,
  edit db: State,
  edit tx: Tx,
  id: Text,
  user_id: Text,
  is_staff: Bool,
) {
  var service = access.service_to_edit(db, editor, id)
  service.staff_ids.retain(it => it != user_id)
  if is_staff {
    member = tx.members.get(user_id) else fail calls.not_found("That person has no account here.")
    if member.disabled { fail calls.invalid("That person's account is disabled.") }
    service.staff_ids.push(user_id)
  }

  db.services.put(id, service)
}

pub fn remove_from_all(edit db: State, user_id: Str) {
  for id in db.services.all().keys() {
    _ = db.services.update(id, service => service.staff_ids.retain(it => it != user_id))
  }
}

fn check_name_is_free(db: State, id: Str, name: Str) {
  if db.services.find(it => it.name, unicode.name_key(name)) is some((holder, _)) and holder != id {
    fail calls.invalid("There's already a service with that name.")
  }
}
