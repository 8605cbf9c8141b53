// Works out the route to suggest for a task, from its reports and its timetables.
import ../share/catalog { Step }
import ../share/channels { Channel }
import ../share/hours { Hours, Slot }
import ../share/openings { Openings, TimedRoute }
import ../share/option_id { OptionId }
import ../share/planner
import ../share/ranking
import ../share/schedule { Schedule }
import ../share/status { TaskStatus }
import ../share/timetables { Timetable }
import ./site_clock { SiteClock }
import ./state { State, Task }
import ./task_status { is_as_saved, report_on, status_of }

// `route` has a channel for each of the task's steps, or is none if there's no way through. `slots`
// has a time for each of those. `ruled_out` lets a screen tell whether this answers the visitor's
// latest choice.
pub data Advice {
  task: TaskStatus,
  ruled_out: List<Channel>,
  route: List<Channel>?,
  slots: List<Slot>,
  hours: Hours,
}

// ## What a visitor is promised, in terms of the saved rows

pub spec fn is_sound(advice: Advice, db: State, ruled_out: [Channel], clock: SiteClock) -> Bool {
  id = advice.task.id
  saved = db.tasks.row(id) else return false
  is_as_saved(advice.task, db)
    and advice.ruled_out == ruled_out
    and has_its_timetables(advice.hours, db, saved)
    and clock.is_timely(advice.hours)
    and (advice.route is not none) == has_route(db, id, ruled_out)
    and if advice.route is some(route) {
      works(route, db, id, saved.steps, ruled_out)
        and are_its_slots(advice.slots, route, db, saved, clock)
        and is_best(route, minute_in(advice.slots.last(), clock), db, id, saved, ruled_out, clock)
    }
}

pub spec fn is_best(
  route: [Channel],
  finish: Int,
  db: State,
  id: Str,
  task: Task,
  ruled_out: [Channel],
  clock: SiteClock,
) -> Bool {
  every other: TimedRoute {
    if works(other.channels, db, id, task.steps, ruled_out) and is_timed(other, db, task, clock) {
      ranking.beats(route, finish, other.channels, other.times.last() else clock.now, clock.zone)
    }
  }
}

// Each step is at the first minute when its option is open, no earlier than now or the step before.
pub spec fn is_timed(route: TimedRoute, db: State, task: Task, clock: SiteClock) -> Bool {
  route.channels.size == route.times.size == task.steps.size and every i in 0..task.steps.size {
    timetable = saved_timetable(db, task, task.steps[i], route.channels[i])
    clock.zone.is_first_open(timetable, route.times.get(i - 1) else clock.now, route.times[i])
  }
}

// So is each of the slots that a visitor is sent.
pub spec fn are_its_slots(
  slots: [Slot],
  route: [Channel],
  db: State,
  task: Task,
  clock: SiteClock,
) -> Bool {
  slots.size == route.size == task.steps.size and every i in 0..slots.size {
    timetable = saved_timetable(db, task, task.steps[i], route[i])
    minute = minute_in(slots[i], clock)
    clock.zone.is_first_open(timetable, minute_in(slots.get(i - 1), clock), minute)
      and clock.describes(slots[i], timetable, minute)
  }
}

pub spec fn minute_in(slot: Slot?, clock: SiteClock) -> Int { slot?.from?.minute else clock.now }

pub spec fn saved_timetable(db: State, task: Task, step: Step, channel: Channel) -> Timetable? {
  id = step.details.offer(channel)?.timetable_id else return none
  db.timetables.row((task.service_id, id))?.details
}

// It has just the timetables of the task's own options, so it gives away nothing about a draft.
spec fn has_its_timetables(hours: Hours, db: State, task: Task) -> Bool {
  (every status in hours.timetables {
    db.timetables.row((task.service_id, status.id))?.details == status.timetable
  }) and every id: Text { hours.timetables.any(it => it.id == id) == task.uses(id) }
}

pub spec fn has_route(db: State, id: Str, ruled_out: [Channel]) -> Bool {
  db.tasks.row(id) is some(saved)
    and any route: List<Channel> { works(route, db, id, saved.steps, ruled_out) }
}

pub spec fn works(
  route: [Channel],
  db: State,
  task_id: Str,
  steps: [Step],
  ruled_out: [Channel],
) -> Bool {
  route.size == steps.size
    and every i in 0..route.size { can_do(db, task_id, steps[i], route[i], ruled_out) }
}

spec fn ways(db: State, task_id: Str, step: Step, ruled_out: [Channel]) -> List<Channel> {
  Channel.all.filter(channel => can_do(db, task_id, step, channel, ruled_out))
}

pub spec fn can_do(
  db: State,
  task_id: Str,
  step: Step,
  channel: Channel,
  ruled_out: [Channel],
) -> Bool {
  step.details.offer(channel) is some(offer)
    and db.reports.row(OptionId { task_id, step_id: step.id, channel }.key()) is some(latest)
    and latest.finding == :working
    and latest.contact == offer.contact
    and not ruled_out.has(channel)
}

// ## Working it out

pub fn advise(db: State, id: Str, task: Task, ruled_out: [Channel], clock: SiteClock) -> Advice {
  claim result.task.id == id and result.task.is_published == task.is_published
  claim if db.tasks.row(id) == task { is_sound(result, db, ruled_out, clock) }

  hours = task_hours(db, task, clock)
  (route, slots) = plan(db, id, task, ruled_out, hours, clock)
  Advice { task: status_of(db, id, task), ruled_out, route, slots, hours }
}

fn task_hours(db: State, task: Task, clock: SiteClock) -> Hours {
  claim has_its_timetables(result, db, task) and clock.is_timely(result)

  clock.hours(Set.of(task.timetable_ids()).keys().map(id => (id, db.timetable_for(task, id))))
}

fn plan(
  db: State,
  id: Str,
  task: Task,
  ruled_out: [Channel],
  hours: Hours,
  clock: SiteClock,
) -> (List<Channel>?, List<Slot>) {
  proved require has_its_timetables(hours, db, task)
  claim (result.0 is not none)
    == any route: List<Channel> { works(route, db, id, task.steps, ruled_out) }
  claim if result.0 is some(route) {
    works(route, db, id, task.steps, ruled_out)
      and are_its_slots(result.1, route, db, task, clock)
      and is_best(route, minute_in(result.1.last(), clock), db, id, task, ruled_out, clock)
  }

  usable = usable_by_step(db, id, task, ruled_out)
  openings = openings_of(db, task, hours, clock)
  best = planner.best_route(usable, openings) else return (none, [])
  prove works(best.channels, db, id, task.steps, ruled_out) and is_timed(best, db, task, clock)
  slots = slots_for(best, openings, clock)
  prove minute_in(slots.last(), clock) == openings.finish(best)
  prove every other: TimedRoute {
    if works(other.channels, db, id, task.steps, ruled_out) and is_timed(other, db, task, clock) {
      ranking.is_possible(other, usable, openings) and ranking.wins(best, other, openings)
    }
  }

  (best.channels, slots)
}

// This doesn't look at the time, or at any timetable.
pub fn is_blocked(db: State, id: Str, task: Task) -> Bool {
  claim if db.tasks.row(id) == task { result != has_route(db, id, []) }

  usable = usable_by_step(db, id, task, [])
  if usable.any(channels => channels.is_empty()) { return true }
  prove works(usable.map(channels => channels.first() else :online), db, id, task.steps, [])
  false
}

fn usable_by_step(db: State, id: Str, task: Task, ruled_out: [Channel]) -> List<List<Channel>> {
  claim result.size == task.steps.size and every i in 0..result.size {
    every channel: Channel {
      result[i].has(channel) == can_do(db, id, task.steps[i], channel, ruled_out)
    }
  }

  task.steps.map(step => usable_channels(db, id, step, ruled_out))
}

fn openings_of(db: State, task: Task, hours: Hours, clock: SiteClock) -> Openings {
  proved require has_its_timetables(hours, db, task)
  claim identical(result.zone, clock.zone) and result.now == clock.now
  claim result.schedules.size == task.steps.size and every i in 0..task.steps.size {
    every channel: Channel {
      identical(result.timetable(i, channel), saved_timetable(db, task, task.steps[i], channel))
    }
  }

  claim every route: TimedRoute {
    if route.channels.size == task.steps.size {
      result.is_timed(route) == is_timed(route, db, task, clock)
    }
  }

  // A timetable may be large, so the steps that use one share it.
  by_id = Map.of(hours.timetables, it => (it.id, Frozen.of(Schedule(it.timetable))))
  prove every id: Text { by_id.has(id) == task.uses(id) }
  prove every id, schedule in by_id {
    identical(db.timetables.row((task.service_id, id))?.details, some(schedule.timetable))
  }

  schedules = task.steps.map(step => step_schedules(step, by_id))
  Openings { zone: clock.zone, now: clock.now, schedules }
}

fn slots_for(route: TimedRoute, openings: Openings, clock: SiteClock) -> List<Slot> {
  claim result.size == route.times.size and every i in 0..result.size {
    timetable = openings.timetable(i, route.channels[i])
    minute_in(result[i], clock) == route.times[i]
      and if clock.zone.is_open(timetable, route.times[i]) {
        clock.describes(result[i], timetable, route.times[i])
      }
  }

  List.filled_by(
    route.times.size,
    i => clock.slot(openings.schedules[i].get(route.channels[i])?.timetable, route.times[i]),
  )
}

fn step_schedules(
  step: Step,
  by_id: Map<Text, Frozen<Schedule>>,
) -> Map<Channel, Frozen<Schedule>> {
  claim every channel: Channel {
    if step.details.offer(channel)?.timetable_id is some(id) {
      by_id.has(id) and identical(result.get(channel), by_id.get(id))
    } else {
      not result.has(channel)
    }
  }

  var found = Map<Channel, Frozen<Schedule>>()
  for channel in Channel.all {
    id = step.details.offer(channel)?.timetable_id else continue
    found[channel] = by_id[id]
  }

  found
}

fn usable_channels(db: State, task_id: Str, step: Step, ruled_out: [Channel]) -> List<Channel> {
  claim result == ways(db, task_id, step, ruled_out)

  Channel.all.filter(channel => {
    latest = db.reports.get(OptionId { task_id, step_id: step.id, channel }.key())
    step.details.offer(channel) is some(offer)
      and report_on(offer, latest)?.finding == :working
      and not ruled_out.has(channel)
  })
}
