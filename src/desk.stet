// What staff see of the services that they work for.
import unicode
import server/backend { User }
import ../share/status { TaskStatus }
import ./access
import ./advice { status_of }
import ./state { State }

// This has drafts too, so that their options can be confirmed before they're published.
pub data OwnService { key id: Text, name: Text, tasks: List<TaskStatus> }

export query my_services(user: User, db: State) -> List<OwnService> {
  var mine = List<OwnService>()
  for (id, service) in access.own_services(db, user) {
    tasks = access.own_tasks(db, user, id).map(((task_id, task)) => status_of(db, task_id, task))
    mine.push(OwnService { id, name: service.name, tasks })
  }

  mine.sorted_by(service => unicode.lower(service.name))
}
