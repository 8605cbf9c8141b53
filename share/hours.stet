// Timetables as the screens show them. Times are readings of the site's clocks, which the server
// has worked out, so the device's clock and zone make no difference.
import time { TimeOfDay }
import ./catalog { Offer }
import ./timetables { Timetable, day_of }

// `opens` is none while it's open.
pub data TimetableStatus { key id: Text, timetable: Timetable, opens: Int? }

pub data Hours { zone: Text, today: Int, timetables: List<TimetableStatus> }

// This is none for an option that has no timetable.
pub fn Hours.of(self, offer: Offer) -> TimetableStatus? {
  @timetables.first_where(it => it.id == offer.timetable_id)
}

pub data SiteTime { minute: Int, reading: Int }

// When to do a step of a route. `from` is none if that's now. `until` is the end of the period that
// it's in, and is none if its option has no timetable.
pub data Slot { from: SiteTime?, until: TimeOfDay? }

// When a route's last step is. This is none if the route has no wait.
pub fn finish_of(slots: [Slot]) -> SiteTime? { slots.last()?.from }

pub fn finishes_today(slots: [Slot], today: Int) -> Bool {
  finish = finish_of(slots) else return true
  day_of(finish.reading) <= today
}
