// The time at the site, whose zone is set by TIME_ZONE.
import settings
import settings { Given }
import tzdata
import ../share/site_zone { Era, SiteZone }
import ../share/timetables { day_of }

// `now` is the minute that's under way.
pub data SiteClock { zone: Frozen<SiteZone>, now: Int }

pub fn at(now: Moment) -> SiteClock {
  claim 60 * result.now <= now.seconds() < 60 * (result.now + 1)

  SiteClock { zone: Given<SiteZone>.get(), now: minute_of(now) }
}

pub fn SiteClock.today(self) -> Int {
  claim result == @zone.day(@now)

  day_of(@zone.reading_at(@now))
}

pub fn zone_from_settings() -> SiteZone {
  settings.parsed("TIME_ZONE", zone_named, "a time zone's name, such as America/New_York")
    else SiteZone { name: "UTC" }
}

// This lists every change of the clocks up to the year 9999, so that proofs can follow them.
pub fn zone_named(name: Str) -> SiteZone? {
  zone = try tzdata.load(name)
  var eras = List<Era>(), since = Moment.epoch()
  loop {
    offset = zone.offset_at(since).seconds / 60
    since = zone.next_change(since) else return SiteZone { name, eras, last_offset: offset }
    eras.push(Era { until: minute_of(since), offset })
  }
}

fn minute_of(moment: Moment) -> Int { moment.seconds().floor_div(60) }
