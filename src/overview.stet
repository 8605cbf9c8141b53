// What an editor sees of every task at once.
import ../share/status { TaskStatus }
import ./access { Editor }
import ./account
import ./advice { has_route, is_blocked }
import ./state { State, Task }
import ./task_status { is_as_saved, status_of }

// `staff` has the names of the people to ask about it.
pub data BlockedTask { task: TaskStatus, staff: List<Text> }

export query all_tasks(editor: Editor, db: State) -> List<TaskStatus> {
  claim succeeds and every shown in result { is_as_saved(shown, db) }
  claim succeeds and every id: Text {
    result.any(it => it.id == id) == (db.tasks.row(id) is not none)
  }

  access.all_tasks(db, editor).map(((id, task)) => status_of(db, id, task))
}

export query one_task(editor: Editor, db: State, id: Text) -> TaskStatus {
  claim succeeds == (db.tasks.row(id) is not none)
  claim if succeeds { result.id == id and is_as_saved(result, db) }

  status_of(db, id, access.task_to_edit(db, editor, id))
}

// The published tasks that have no working route left.
export query blocked(_: Editor, db: State) -> List<BlockedTask> {
  claim succeeds and every entry in result { is_as_saved(entry.task, db) }
  claim succeeds and every id: Text {
    result.any(it => it.task.id == id)
      == (db.tasks.row(id)?.is_published == true and not has_route(db, id, []))
  }

  published = access.published_tasks(db)
  prove every id: Text {
    if db.tasks.row(id) is some(task) and task.is_published { published.has((id, task)) }
  }

  found = published.filter(((id, task)) => is_blocked(db, id, task))
  prove every id: Text {
    if db.tasks.row(id) is some(task) and task.is_published and not has_route(db, id, []) {
      is_blocked(db, id, task) and found.any(it => it.0 == id)
    }
  }

  found.map(((id, task)) => BlockedTask {
    task: status_of(db, id, task),
    staff: staff_names(db, task),
  })
}

fn staff_names(db: State, task: Task) -> List<Text> {
  db.service_of(task).staff_ids.map(id => account.name_of(db, id))
}
