// What every change to the tables has to keep to, whichever mutation made it. If a rule is broken,
// nothing is saved. A `guard_rule` is checked at each save, and a `keeps_rule` is proved as well.
part of state

pub State is saved_state.Stored {
  keeps_members = true
  keeps_jobs = true
  staff_role = Role.editor.rank  // This is the rank that `access.Editor` asks for.

  fn rules(before: State, after: State, edit tx: saved_state.Tx) {
    // A new table won't compile until it's listed here.
    State {
      names: _,
      services: _,
      tasks: _,
      timetables: _,
      reports: _,
      undo_records: _,
      history: _,
    } = after

    is_editor = tx.role >= Role.editor.rank

    // What editors change
    may_set_names = is_editor or sets_only_own_name(before, after, tx.user_id)
    tx.guard_rule("only an editor can set someone else's name", may_set_names)

    may_edit = is_editor or is_same_catalog(before, after)
    kept_catalog = tx.keeps_rule("only an editor changes the catalog", may_edit)
    proved require kept_catalog

    kept_service = tx.keeps_rule("a task stays with its service", tasks_stay(before, after))
    proved require kept_service

    tasks_fit = changed_tasks_fit(before, after)
    tx.guard_rule("no task grows past the largest size", tasks_fit, message: too_large)

    // Reporting. The upgrade rewrites old reports, but nobody reports anything in it.
    if not only_fills_in_contacts(before, after) {
      is_own = reports_only_on_own_tasks(before, after, tx.user_id)
      kept_own_options = tx.keeps_rule("only a service's own staff report on it", is_own)
      proved require kept_own_options

      kept_order = tx.keeps_rule("a report follows the latest one", follows_latest(before, after))
      proved require kept_order

      tx.guard_rule("a report has a new stamp", has_new_stamps(before, after))

      is_recorded = records_reports(before, after)
      tx.guard_rule("a change that reports adds to the service's history", is_recorded)
    }

    // What an edit can't do to a report
    is_only_an_edit = is_same_catalog(before, after) or reports_only_on_new_tasks(before, after)
    kept_apart = tx.keeps_rule("an edit doesn't report on an existing task", is_only_an_edit)
    proved require kept_apart

    goes_with_step = removes_reports_with_steps(before, after)
    kept_reports = tx.keeps_rule("a report is only removed along with its step", goes_with_step)
    proved require kept_reports

    // The history, and undoing
    is_own_history = adds_only_to_own_history(before, after, tx.user_id)
    tx.guard_rule("only a service's own staff add to its history", is_own_history)

    is_history_kept = keeps_history(before, after)
    tx.guard_rule("a service's history stays as it is until the service goes", is_history_kept)

    are_records_kept = keeps_undo_records(before, after)
    kept_records = tx.keeps_rule("what an undo would put back is never edited", are_records_kept)
    proved require kept_records

    // Staff
    are_enabled = only_enabled_join(before, after, tx)
    tx.guard_rule("only someone with an enabled account joins a service", are_enabled)
  }

  fn invariants(before: State, after: State, edit checks: saved_state.Checks) {
    State { services, tasks, timetables, undo_records, .. } = after
    service_exists = tasks.all_new_values(before.tasks, it => it.service_id, id => services.has(id))
    no_tasks_left = services.all_changes(before.services, (id, _, _) => {
      services.has(id) or tasks.count_by(it => it.service, id) == 0
    })

    checks.guard_rule("every task belongs to a service", service_exists and no_tasks_left)

    has_service = timetables.all_changes(before.timetables, (key, _, timetable) => {
      timetable is none or services.has(key.0)
    })

    no_timetables_left = services.all_changes(before.services, (id, _, _) => {
      services.has(id) or timetables.count_under(id) == 0
    })

    checks.guard_rule("every timetable belongs to a service", has_service and no_timetables_left)

    no_records_left = services.all_changes(before.services, (id, _, _) => {
      services.has(id) or undo_records.count_by(it => it.service, id) == 0
    })

    checks.guard_rule("a service's undo records go with it", no_records_left)

    timetables_exist = tasks.all_changes(before.tasks, (_, _, row) => {
      task = row else return true
      task.timetable_ids().all(id => timetables.has((task.service_id, id)))
    })

    checks.guard_rule("an option's timetable is its own service's", timetables_exist)

    only_unused_go = timetables.all_changes(before.timetables, (key, _, timetable) => {
      timetable is not none or after.task_using(key.0, key.1) is none
    })

    checks.guard_rule("a timetable that's in use isn't deleted", only_unused_go)
  }
}

// ## Names, services and tasks

fn sets_only_own_name(before: State, after: State, user_id: Str) -> Bool {
  after.names.all_changes(before.names, (named_id, _, _) => named_id == user_id)
}

fn is_same_catalog(before: State, after: State) -> Bool {
  after.services.all_changes(before.services, (_, _, _) => false)
    and after.tasks.all_changes(before.tasks, (_, _, _) => false)
    and after.timetables.all_changes(before.timetables, (_, _, _) => false)
}

// Who may report on a task, and see it as a draft, depends on its service.
fn tasks_stay(before: State, after: State) -> Bool {
  after.tasks.all_changes(before.tasks, (_, old_task, task) => {
    old_task is none or task is none or task?.service_id == old_task?.service_id
  })
}

fn only_enabled_join(before: State, after: State, tx: saved_state.Tx) -> Bool {
  after.services.all_changes(before.services, (id, _, service) => {
    (service?.staff_ids else []).all(user_id => {
      tx.members.get(user_id)?.disabled == false or before.works_for(user_id, id)
    })
  })
}

// ## Reports

// This goes by the staff as they are afterward, so that the sample can load in one change. A task
// that was there already can't be reported on in a change to the staff.
fn reports_only_on_own_tasks(before: State, after: State, user_id: Str) -> Bool {
  after.reports.all_changes(before.reports, ((task_id, _, _), _, report) => {
    report is none
      or (after.tasks.get(task_id) is some(task) and after.works_for(user_id, task.service_id))
  })
}

// No revision is skipped or repeated. That alone doesn't refuse an old screen, whose revision can
// come round again if the site goes back to older data. So reports.send checks the stamp too.
fn follows_latest(before: State, after: State) -> Bool {
  after.reports.all_changes(before.reports, (_, latest, report) => {
    report is none or report?.revision == (latest?.revision else 0) + 1
  })
}

// Later ids sort after earlier ones, so this also refuses a stamp that an undo has put back.
fn has_new_stamps(before: State, after: State) -> Bool {
  after.reports.all_changes(before.reports, (_, latest, report) => {
    report is none or (report?.stamp else "") > (latest?.stamp else "")
  })
}

fn records_reports(before: State, after: State) -> Bool {
  after.reports.all_changes(before.reports, ((task_id, _, _), _, report) => {
    if report is none { return true }
    service_id = after.tasks.get(task_id)?.service_id else return false
    after.history.count_under(service_id) > before.history.count_under(service_id)
  })
}

// An editor may be on the staff too, so the rules on reporting would let an edit end an outage. The
// sample only reports on the tasks that it adds.
fn reports_only_on_new_tasks(before: State, after: State) -> Bool {
  after.reports.all_changes(before.reports, ((task_id, _, _), _, report) => {
    report is none or not before.tasks.has(task_id)
  })
}

fn removes_reports_with_steps(before: State, after: State) -> Bool {
  after.reports.all_changes(before.reports, ((task_id, step_id, _), _, report) => {
    report is not none or not after.has_step(task_id, step_id)
  })
}

fn State.has_step(self, task_id: Str, step_id: Str) -> Bool {
  // If this missed a step, the rule above would let its outages be removed.
  claim result == (@tasks.row(task_id) is some(it) and any step in it.steps { step.id == step_id })

  @tasks.get(task_id) is some(task) and task.steps.any(step => step.id == step_id)
}

// ## The history, and undoing

fn adds_only_to_own_history(before: State, after: State, user_id: Str) -> Bool {
  after.history.all_changes(before.history, ((service_id, _), _, row) => {
    row is none or (row?.owner == service_id and after.works_for(user_id, service_id))
  })
}

fn keeps_history(before: State, after: State) -> Bool {
  after.history.all_old_rows(before.history, row => not after.services.has(row.owner))
}

// An undo trusts this row for who sent the report, and for what to put back.
fn keeps_undo_records(before: State, after: State) -> Bool {
  after.undo_records.all_changes(before.undo_records, (_, old_row, row) => {
    old_row is none or row is none
  })
}
