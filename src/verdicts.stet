// The page works out its badges, and its reasons for having no route, from the task that it was
// sent. These lemmas prove that they agree with the server's answers. Nothing calls them.
import ../share/channels { Channel }
import ../share/hours { finishes_today }
import ../share/openings { TimedRoute }
import ../share/option_id { OptionId }
import ../share/status { TaskStatus, is_stuck }
import ./advice { Advice, can_do, has_route, is_sound, is_timed, minute_in, saved_timetable, works }
import ./site_clock { SiteClock }
import ./state { State }
import ./task_status { is_as_saved }

// "Stuck at" names a step just if the saved reports leave no way to do it.
pub proof fn stuck_steps_agree(shown: TaskStatus, db: State, ruled_out: [Channel]) {
  require is_as_saved(shown, db)
  claim db.tasks.row(shown.id) is some(saved) and every i in 0..shown.steps.size {
    is_stuck(shown.steps[i], ruled_out)
      != any channel: Channel { can_do(db, shown.id, saved.steps[i], channel, ruled_out) }
  }
}

// So a button such as "Allow steps online" is offered just if it would lead to a route.
pub proof fn blocked_steps_agree(shown: TaskStatus, db: State, ruled_out: [Channel]) {
  require is_as_saved(shown, db)
  claim shown.blocked_steps(ruled_out).is_empty() == has_route(db, shown.id, ruled_out)

  stuck_steps_agree(shown, db, ruled_out)
  saved = db.tasks.row(shown.id) else return
  if shown.steps.all(step => not is_stuck(step, ruled_out)) {
    // Any working option of each step makes a route.
    route = saved.steps.map(step => {
      Channel.all.first_where(it => can_do(db, shown.id, step, it, ruled_out)) else :online
    })

    prove works(route, db, shown.id, saved.steps, ruled_out)
  }
}

// The "No working route" badge and "You can't finish this right now" are for just the tasks that
// overview.blocked lists.
pub proof fn badge_agrees(shown: TaskStatus, db: State) {
  require is_as_saved(shown, db)
  claim (shown.standing() is :blocked)
    == (db.tasks.row(shown.id)?.is_published == true and not has_route(db, shown.id, []))

  blocked_steps_agree(shown, db, [])
}

// A visitor who has a route is never told to give up, and one who has none is always told why.
pub proof fn route_agrees(advice: Advice, db: State, ruled_out: [Channel], clock: SiteClock) {
  require is_sound(advice, db, ruled_out, clock)
  claim advice.route is none or advice.task.standing() is not :blocked
  claim (advice.route is none) != advice.task.blocked_steps(ruled_out).is_empty()

  blocked_steps_agree(advice.task, db, ruled_out)
}

// Each address or number that's drawn on a route is the very one that staff last said was working.
pub proof fn route_is_confirmed(advice: Advice, db: State, ruled_out: [Channel], clock: SiteClock) {
  require is_sound(advice, db, ruled_out, clock)
  claim if advice.route is some(route) {
    every i in 0..route.size {
      step = advice.task.steps[i]
      every option in step.options {
        if option.channel == route[i] {
          latest = db.reports.row(
            OptionId { task_id: advice.task.id, step_id: step.id, channel: option.channel }.key()
          )
          latest?.finding == :working and latest?.contact == option.offer.contact
        }
      }
    }
  }
}

// Nobody is sent to a closed door, or into the past. This goes by the very reading that's shown.
pub proof fn route_is_open(advice: Advice, db: State, ruled_out: [Channel], clock: SiteClock) {
  require is_sound(advice, db, ruled_out, clock)
  claim if advice.route is some(route) and db.tasks.row(advice.task.id) is some(task) {
    every i in 0..route.size {
      shown = advice.slots[i].from?.reading else clock.zone.reading(clock.now)
      minute_in(advice.slots.get(i - 1), clock) <= minute_in(advice.slots[i], clock)
        and if saved_timetable(db, task, task.steps[i], route[i]) is some(it) { it.is_open(shown) }
    }
  }
}

// A task is counted for today just if its route ends today, and always if any route could.
pub proof fn today_agrees(
  advice: Advice,
  db: State,
  ruled_out: [Channel],
  clock: SiteClock,
  other: TimedRoute,
) {
  require is_sound(advice, db, ruled_out, clock)

  spec today = clock.zone.day(clock.now)
  spec is_counted = advice.route is not none and finishes_today(advice.slots, advice.hours.today)
  claim if is_counted {
    clock.zone.day(minute_in(advice.slots.last(), clock)) <= today
  }

  claim if db.tasks.row(advice.task.id) is some(task)
      and works(other.channels, db, advice.task.id, task.steps, ruled_out)
      and is_timed(other, db, task, clock)
      and clock.zone.day(other.times.last() else clock.now) <= today {
    is_counted
  }
}
