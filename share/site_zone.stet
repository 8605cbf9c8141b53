// The site's time zone. A *minute* is an instant, counted from the start of 1970 in UTC. Routes are
// planned in those, since the clocks skip some readings and repeat others.
import ./schedule { Schedule }
import ./timetables { Timetable, day_of }

pub type Offset = Int where -1440 <= it <= 1440

// The clocks are `offset` minutes ahead of UTC from the end of the era before, up to `until`.
pub data Era { until: Int, offset: Offset }

pub data SiteZone { name: Text, eras: List<Era> = [], last_offset: Offset = 0 }
  where are_in_order(eras), keeps_days_in_order(eras, last_offset)

fn are_in_order(eras: [Era]) -> Bool {
  claim if result {
    every j in 0..eras.size {
      every i in 0..j { eras[i].until < eras[j].until }
    }
  }

  for i in 1..eras.size {
    if eras[i - 1].until >= eras[i].until { return false }
  }

  true
}

// No change of the clocks takes them back to the day before.
fn keeps_days_in_order(eras: [Era], last_offset: Offset) -> Bool {
  claim if result {
    every i in 0..eras.size {
      (eras[i].until - 1 + eras[i].offset).floor_div(1440)
        <= (eras[i].until + (eras.get(i + 1)?.offset else last_offset)).floor_div(1440)
    }
  }

  for i, era in eras {
    next_offset = eras.get(i + 1)?.offset else last_offset
    if day_of(era.until + next_offset) < day_of(era.until - 1 + era.offset) { return false }
  }

  true
}

// ## What it means to be open

pub spec fn SiteZone.reading(self, minute: Int) -> Int {
  minute + (@eras.first_where(era => minute < era.until)?.offset else @last_offset)
}

pub spec fn SiteZone.day(self, minute: Int) -> Int { @reading(minute).floor_div(1440) }

// An option with no timetable is always open.
pub spec fn SiteZone.is_open(self, timetable: Timetable?, minute: Int) -> Bool {
  if timetable is some(it) { it.is_open(@reading(minute)) } else { true }
}

pub spec fn SiteZone.is_first_open(self, timetable: Timetable?, from: Int, minute: Int) -> Bool {
  from <= minute
    and @is_open(timetable, minute)
    and every earlier in from..minute { not @is_open(timetable, earlier) }
}

pub spec fn SiteZone.is_last_open(self, timetable: Timetable?, until: Int, minute: Int) -> Bool {
  minute <= until
    and @is_open(timetable, minute)
    and every later in minute + 1..=until { not @is_open(timetable, later) }
}

// ## Working it out

// This is `eras.size` for a minute after them all.
fn SiteZone.era_at(self, minute: Int) -> Size {
  claim result <= @eras.size
    and every i in 0..@eras.size { (i < result) == (@eras[i].until <= minute) }

  @eras.partition_point(era => era.until <= minute)
}

fn SiteZone.offset_in(self, era: Size) -> Offset { @eras.get(era)?.offset else @last_offset }

pub fn SiteZone.reading_at(self, minute: Int) -> Int {
  claim result == @reading(minute)

  minute + @offset_in(@era_at(minute))
}

pub fn SiteZone.first_open(self, schedule: read Schedule?, from: Int) -> Int {
  claim @is_first_open(schedule?.timetable, from, result)
  claim terminates

  hours = schedule else return from
  var start = from
  for i in @era_at(from)..@eras.size {
    invariant from <= start and every j in 0..@eras.size { (j < i) == (@eras[j].until <= start) }
    invariant every earlier in from..start { not @is_open(hours.timetable, earlier) }

    Era { until, offset } = @eras[i]
    prove every minute in start..until { @reading(minute) == minute + offset }
    found = hours.first_open(start + offset) - offset
    if found < until { return found }
    start = until
  }

  hours.first_open(start + @last_offset) - @last_offset
}

pub fn SiteZone.last_open(self, schedule: read Schedule?, until: Int) -> Int {
  claim @is_last_open(schedule?.timetable, until, result)
  claim terminates

  hours = schedule else return until
  var end = until
  for i in reverse 0..@era_at(until) {
    invariant end <= until and every j in 0..@eras.size { (j < i) == (@eras[j].until <= end) }
    invariant every later in end + 1..=until { not @is_open(hours.timetable, later) }

    (since, offset) = (@eras[i].until, @offset_in(i + 1))
    prove every minute in since..=end { @reading(minute) == minute + offset }
    found = hours.last_open(end + offset) - offset
    if found >= since { return found }
    end = since - 1
  }

  prove every minute: Int { minute > end or @reading(minute) == minute + @offset_in(0) }
  hours.last_open(end + @offset_in(0)) - @offset_in(0)
}

// So whatever ends later never ends on an earlier day.
pub proof fn days_rise(zone: SiteZone, earlier: Int, later: Int) {
  require earlier <= later
  claim zone.day(earlier) <= zone.day(later)
  decreases later - earlier

  if earlier < later {
    days_rise(zone, earlier, later - 1)
    prove zone.day(later - 1) <= zone.day(later)
  }
}
