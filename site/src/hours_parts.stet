// The small pieces that show opening hours in the same way on every screen.
import ../../share/catalog { Offer }
import ../../share/hours { Hours }
import ../../share/hours_text
import ../../share/timetables { Timetable }

pub view ZoneNote(zone: Str) {
  <p class="muted zone">"Opening hours are in the {zone} time zone."</p>
}

pub view WeeklyHours(timetable: Timetable, today: Int) {
  live closed_dates = hours_text.coming_closed_dates(timetable, today)

  <span class="week">
    for line in hours_text.week(timetable) { <span>{line}</span> }
    if not @closed_dates.is_empty() { <span>"Closed on {@closed_dates.join("; ")}"</span> }
  </span>
}

// Closed isn't an outage, so this has none of the colors that say whether things work.
pub view Closed(opens: Int, today: Int) {
  <span class="status closed">"Closed {hours_text.until(opens, today)}"</span>
}

// What staff and editors see of an option's hours.
pub view OptionHours(offer: Offer, hours: Hours) {
  <span class="option-hours">
    if hours.of(offer) is some(status) {
      if status.opens is some(opens) {
        <Closed opens={opens} today={hours.today}/>
      } else {
        <span class="status">"Open now"</span>
      }
      <strong>{status.timetable.name}</strong>
      <WeeklyHours timetable={status.timetable} today={hours.today}/>
    } else if not offer.hours.is_blank() {
      // The note could be taken for one.
      <span>"No timetable, so always open"</span>
    }
    if not offer.hours.is_blank() { <em>{offer.hours}</em> }
  </span>
}
