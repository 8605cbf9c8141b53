// How large a task may be. The list plans every published task, and the work and memory for one can
// grow with the cube of its steps. test/extreme_tasks.py tries the worst known at this size.
part of state

const largest_size = 400
const entries_a_step = 100

// The store only takes a Literal for a rule's message, and a Literal can't have holes. So the claim
// holds it to the numbers above.
const too_large: Literal = "That would leave a task too large. It can have up to 400 steps, and every 100 opening periods and closed dates in its timetables count as another step."

claim too_large.contains("up to {largest_size} steps, and every {entries_a_step} opening")

// A timetable's edit can make any task of its service larger.
fn changed_tasks_fit(before: State, after: State) -> Bool {
  after.tasks.all_changes(before.tasks, (id, _, _) => fits(id, before, after))
    and after.timetables.all_changes(before.timetables, ((service_id, _), _, _) => {
      own_tasks = after.tasks.all_with_key(it => it.service, service_id)
      own_tasks.keys().all(id => fits(id, before, after))
    })
}

// One that an earlier release saved may be larger. It can't then grow, or be newly published.
fn fits(task_id: Str, before: State, after: State) -> Bool {
  task = after.tasks.get(task_id) else return true
  size = after.size_of(task)
  size <= largest_size
    or (before.tasks.get(task_id) is some(was)
      and size <= before.size_of(was)
      and (was.is_published or not task.is_published))
}

// A timetable counts once, however many options have it. An invariant refuses one that's missing.
fn State.size_of(self, task: Task) -> Int {
  entries = Set.of(task.timetable_ids()).keys().filter_map(id => {
    @timetables.read(
      (task.service_id, id),
      it => it.details.periods.size + it.details.closed_dates.size,
    )
  })

  task.steps.size + entries.sum() / entries_a_step
}
