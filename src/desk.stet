// What staff see of the services that they work for.
import unicode
import server/backend { Now, User }
import ../share/hours { Hours }
import ../share/status { TaskStatus }
import ./access
import ./site_clock
import ./state { State }
import ./task_status { is_as_saved, status_of }

// This has drafts too, so that their options can be confirmed before they're published.
pub data OwnService { key id: Text, name: Text, tasks: List<TaskStatus> }

export query my_services(user: User, db: State) -> List<OwnService> {
  claim succeeds and every id: Text { result.any(it => it.id == id) == db.works_for(user.id, id) }
  claim succeeds and every service in result { has_its_tasks(service, db) }

  saved = access.own_services(db, user)
  found = saved.map(((id, service)) => own_service(db, user, id, service.name))
  prove found.size == saved.size and every i in 0..found.size { found[i].id == saved[i].0 }
  prove every id: Text { found.any(it => it.id == id) == saved.any(it => it.0 == id) }
  found.sorted_by(service => unicode.lower(service.name))
}

// This follows the clock, so it's apart from the tasks, which are only read again after a save.
export query my_hours(user: User, db: State, now: Now) -> Hours {
  claim succeeds
    and any site_clock.at(asked) returned clock { asked == now and clock.is_timely(result) }

  site_clock.at(now).hours(access.own_timetables(db, user))
}

fn own_service(db: State, user: User, id: Str, name: Str) -> OwnService {
  claim succeeds == db.works_for(user.id, id)
  claim if succeeds { result.id == id and has_its_tasks(result, db) }

  tasks = access.own_tasks(db, user, id).map(((task_id, task)) => status_of(db, task_id, task))
  OwnService { id, name, tasks }
}

// It has all of that service's tasks, as they're saved, and nobody else's.
spec fn has_its_tasks(service: OwnService, db: State) -> Bool {
  every shown in service.tasks { is_as_saved(shown, db) } and every id: Text {
    service.tasks.any(it => it.id == id) == (db.tasks.row(id)?.service_id == service.id)
  }
}
