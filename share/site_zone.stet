// The site's time zone. A *minute* is an instant, counted from the start of 1970 in UTC. Routes are
// planned in those, since the clocks skip some readings and repeat others.
import ./timetables { Timetable }

pub type Offset = Int where -1440 <= it <= 1440

// The clocks are `offset` minutes ahead of UTC from the end of the era before, up to `until`.
pub data Era { until: Int, offset: Offset }

pub data SiteZone { name: Text, eras: List<Era> = [], last_offset: Offset = 0 }

// ## What it means to be open

pub spec fn SiteZone.reading(self, minute: Int) -> Int {
  minute + (@eras.first_where(era => minute < era.until)?.offset else @last_offset)
}

pub spec fn SiteZone.day(self, minute: Int) -> Int { @reading(minute).floor_div(1440) }

// An option with no timetable is always open.
pub spec fn SiteZone.is_open(self, timetable: Timetable?, minute: Int) -> Bool {
  if timetable is some(it) { it.is_open(@reading(minute)) } else { true }
}

pub spec fn SiteZone.is_first_open(self, timetable: Timetable?, from: Int, minute: Int) -> Bool {
  from <= minute
    and @is_open(timetable, minute)
    and every earlier in from..minute { not @is_open(timetable, earlier) }
}

// ## Working it out

pub fn SiteZone.reading_at(self, minute: Int) -> Int {
  claim result == @reading(minute)

  minute + (@eras.first_where(era => minute < era.until)?.offset else @last_offset)
}

pub fn SiteZone.first_open(self, timetable: read Timetable?, from: Int) -> Int {
  claim @is_first_open(timetable, from, result)
  claim terminates

  hours = timetable else return from
  var start = from
  for passed, era in @eras {
    invariant from <= start and every i in 0..passed { @eras[i].until <= start }
    invariant every earlier in from..start { not @is_open(timetable, earlier) }

    if start >= era.until { continue }
    prove every minute in start..era.until { @reading(minute) == minute + era.offset }
    found = hours.first_open(start + era.offset) - era.offset
    if found < era.until { return found }
    start = era.until
  }

  hours.first_open(start + @last_offset) - @last_offset
}
