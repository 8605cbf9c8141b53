// For the tests that nobody can tell a secret.
import calls { Edit, Seen }
import server/scenarios { TestClient }
import ../../share/timetables { weekdays }
import ../opening_hours { ListedTimetable }
import ../sample
import ../tasks { Outline }
import ./editing { step }

// two_worlds can't make up these calls, since their arguments have to agree with what's saved.
pub fn try_to_edit(outsiders: [TestClient], outline: Outline, hours: ListedTimetable) {
  longer = ListedTimetable { ..hours, timetable: weekdays("Helpline", ["08:00-20:00"]) }
  lengthen = Edit.of(hours.timetable, longer.timetable)
  first = outline.steps[0]
  change = Edit.of(first.details, step("Wait", [:counter]))
  for outsider in outsiders {
    _ = outsider.post_call(Server.tasks.update_step(outline.id, first.id, change))
    _ = outsider.post_call(Server.tasks.remove_step(outline.id, Seen.of(first)))
    _ = outsider.post_call(Server.tasks.set_published(Seen.of(outline), not outline.is_published))
    _ = outsider.post_call(Server.sample.load())
    _ = outsider.post_call(Server.opening_hours.add(hours.service_id, hours.timetable))
    _ = outsider.post_call(Server.opening_hours.update(hours.service_id, hours.id, lengthen))
    _ = outsider.post_call(Server.opening_hours.give_to_all(Seen.of(longer), :phone))
    _ = outsider.post_call(Server.opening_hours.delete(Seen.of(longer)))
  }
}
