// Timetables as the screens show them. Times are readings of the site's clocks, which the server
// has worked out, so the device's clock and zone make no difference.
import ./catalog { Offer }
import ./timetables { Timetable }

// `opens` is none while it's open.
pub data TimetableStatus { key id: Text, timetable: Timetable, opens: Int? }

pub data Hours { zone: Text, today: Int, timetables: List<TimetableStatus> }

// This is none for an option that has no timetable.
pub fn Hours.of(self, offer: Offer) -> TimetableStatus? {
  @timetables.first_where(it => it.id == offer.timetable_id)
}
