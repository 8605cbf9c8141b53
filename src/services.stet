// The editor's list of services.
import calls
import unicode
import server/backend { Tx }
import ./access { Editor }
import ./state { Name, Service, State }

pub data ListedService { key id: Text, name: Name }

export query list(editor: Editor, db: State) -> List<ListedService> {
  access.all_services(db, editor)
    .map(((id, service)) => ListedService { id, name: service.name })
    .sorted_by(service => unicode.lower(service.name))
}

export mutation add(_: Editor, edit db: State, edit tx: Tx, name: Name) -> Text {
  id = tx.new_id()
  check_name_is_free(db, id, name)
  db.services.insert(id, Service { name })
  id
}

fn check_name_is_free(db: State, id: Str, name: Str) {
  if db.services.find(it => it.name, unicode.name_key(name)) is some((holder, _)) and holder != id {
    fail calls.invalid("There's already a service with that name.", field: "name")
  }
}
