// The time at the site, whose zone is set by TIME_ZONE.
import settings
import settings { Given }
import tzdata
import ../share/hours { Hours, SiteTime, Slot, TimetableStatus }
import ../share/schedule { Schedule }
import ../share/site_zone { Era, SiteZone }
import ../share/timetables { Timetable, day_of }

// `now` is the minute that's under way.
pub data SiteClock { zone: Frozen<SiteZone>, now: Int }

pub fn at(now: Moment) -> SiteClock {
  claim 60 * result.now <= now.seconds() < 60 * (result.now + 1)

  SiteClock { zone: Given<SiteZone>.get(), now: minute_of(now) }
}

pub fn SiteClock.today(self) -> Int {
  claim result == @zone.day(@now)

  day_of(@zone.reading_at(@now))
}

// Each timetable comes with its id.
pub fn SiteClock.hours(self, timetables: [(Text, Timetable)]) -> Hours {
  claim @is_timely(result) and result.timetables.size == timetables.size
  claim every i in 0..timetables.size {
    result.timetables[i].id == timetables[i].0 and result.timetables[i].timetable == timetables[i].1
  }

  Hours {
    zone: @zone.name,
    today: @today(),
    timetables: timetables.map(((id, timetable)) => @status_of(id, timetable)),
  }
}

fn SiteClock.status_of(self, id: Str, timetable: Timetable) -> TimetableStatus {
  claim result.id == id and result.timetable == timetable and @says_when_it_opens(result)

  minute = @zone.first_open(Schedule(timetable), @now)
  TimetableStatus {
    id,
    timetable,
    opens: if minute > @now { @zone.reading_at(minute) } else { none },
  }
}

pub spec fn SiteClock.is_timely(self, hours: Hours) -> Bool {
  hours.zone == @zone.name
    and hours.today == @zone.day(@now)
    and every status in hours.timetables { @says_when_it_opens(status) }
}

spec fn SiteClock.says_when_it_opens(self, status: TimetableStatus) -> Bool {
  if @zone.is_open(status.timetable, @now) { return status.opens is none }
  any minute: Int {
    @zone.is_first_open(status.timetable, @now, minute) and status.opens == @zone.reading(minute)
  }
}

// For a step at `minute`, whose option has this timetable.
pub fn SiteClock.slot(self, timetable: read Timetable?, minute: Int) -> Slot {
  claim (result.from?.minute else @now) == minute
  claim if @zone.is_open(timetable, minute) { @describes(result, timetable, minute) }

  reading = @zone.reading_at(minute)
  Slot {
    from: if minute == @now { none } else { SiteTime { minute, reading } },
    until: timetable?.period_at(reading)?.end,
  }
}

pub spec fn SiteClock.describes(self, slot: Slot, timetable: Timetable?, minute: Int) -> Bool {
  reading = @zone.reading(minute)
  (if slot.from is some(from) {
    minute != @now and from.reading == reading
  } else {
    minute == @now
  })
    and if timetable is some(hours) {
      any period in hours.periods { period.covers(reading) and slot.until == period.end }
    } else {
      slot.until is none
    }
}

pub fn zone_from_settings() -> SiteZone {
  settings.parsed("TIME_ZONE", zone_named, "a time zone's name, such as America/New_York")
    else SiteZone { name: "UTC" }
}

// Until 2010, a few zones put their clocks back past midnight, which a SiteZone may not do.
const start_of_2020 = Moment.from_seconds(1_577_836_800)

// This lists every change of the clocks from then to the year 9999, so that proofs can follow them.
pub fn zone_named(name: Str) -> SiteZone? {
  zone = try tzdata.load(name)
  var eras = List<Era>(), since = start_of_2020
  loop {
    offset = zone.offset_at(since).seconds / 60
    since = zone.next_change(since) else return SiteZone { name, eras, last_offset: offset }
    eras.push(Era { until: minute_of(since), offset })
  }
}

fn minute_of(moment: Moment) -> Int { moment.seconds().floor_div(60) }
