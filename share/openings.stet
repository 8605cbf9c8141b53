// When each of a task's options is open, and so when each step of a route can be done.
import ./channels { Channel }
import ./schedule { Schedule }
import ./site_zone { SiteZone }
import ./timetables { Timetable }

// Each step has the schedules of those of its options that have one. Times are minutes.
pub data Openings {
  zone: Frozen<SiteZone>,
  now: Int,
  schedules: List<Map<Channel, Frozen<Schedule>>>,
}

pub data TimedRoute { channels: List<Channel>, times: List<Int> }

pub fn Openings.first_open(self, step: Int, channel: Channel, from: Int) -> Int {
  claim @is_first_open(step, channel, from, result)

  @zone.first_open(@schedules[step].get(channel)?.value, from)
}

pub fn Openings.last_open(self, step: Int, channel: Channel, until: Int) -> Int {
  claim @zone.is_last_open(@timetable(step, channel), until, result)

  @zone.last_open(@schedules[step].get(channel)?.value, until)
}

// ## What a route's times have to be

// Each step is at the first minute when its option is open, from now or the step before on.
pub spec fn Openings.is_timed(self, route: TimedRoute) -> Bool {
  route.times.size == route.channels.size and every i in 0..route.times.size {
    @is_first_open(i, route.channels[i], @time_after(route, i), route.times[i])
  }
}

pub spec fn Openings.timetable(self, step: Int, channel: Channel) -> Timetable? {
  @schedules.get(step)?.get(channel)?.timetable
}

pub spec fn Openings.is_open(self, step: Int, channel: Channel, minute: Int) -> Bool {
  @zone.is_open(@timetable(step, channel), minute)
}

pub spec fn Openings.is_first_open(self, step: Int, channel: Channel, from: Int, at: Int) -> Bool {
  opaque

  @zone.is_first_open(@timetable(step, channel), from, at)
}

// The time once `count` steps are done.
pub spec fn Openings.time_after(self, route: TimedRoute, count: Int) -> Int {
  route.times.get(count - 1) else @now
}

pub spec fn Openings.finish(self, route: TimedRoute) -> Int { @time_after(route, route.times.size) }
