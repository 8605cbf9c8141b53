// The small pieces that show opening hours in the same way on every screen.
import ../../share/hours_text
import ../../share/timetables { Timetable }

pub view ZoneNote(zone: Str) {
  <p class="muted zone">"Opening hours are in the {zone} time zone."</p>
}

pub view Week(timetable: Timetable, today: Int) {
  live closed_dates = hours_text.coming_closed_dates(timetable, today)

  <span class="week">
    for line in hours_text.week(timetable) { <span>{line}</span> }
    if not @closed_dates.is_empty() { <span>"Closed on {@closed_dates.join("; ")}"</span> }
  </span>
}
