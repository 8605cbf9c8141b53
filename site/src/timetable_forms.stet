// The dialogs that add a timetable and edit one.
import editing { Draft }
import icons { Icon }
import widgets/dialog
import ../../share/timetables { ClosedDate, Period, Timetable, Weekday }
import ../../src/opening_hours { ListedTimetable }
import ./hours_parts { ZoneNote }
import ./layout { Field }

pub view NewTimetableDialog(service_id: Str, zone: Str, on.close) {
  var draft = Draft<Timetable>.blank()

  <dialog.Dialog class="timetable-dialog" aria-label="Add a timetable" on.close={on.close()}>
    <form
      edits={edit @draft}
      key={service_id}
      on.submit={
        _ = await Server.opening_hours.add(service_id, form)
        on.close()
      }
    >
      <h2>"Add a timetable"</h2>
      <TimetableFields timetable={edit @draft} zone={zone} on.cancel={on.close()}/>
    </form>
  </dialog.Dialog>
}

pub view EditTimetableDialog(listed: ListedTimetable, zone: Str, on.close) {
  var draft = Draft.of(listed.timetable)

  <dialog.Dialog class="timetable-dialog" aria-label="Edit a timetable" on.close={on.close()}>
    <form
      edits={edit @draft}
      key={listed.id}
      on.submit={
        await Server.opening_hours.update(listed.service_id, listed.id, form)
        on.close()
      }
    >
      <h2>"Edit a timetable"</h2>
      <TimetableFields timetable={edit @draft} zone={zone} on.cancel={on.close()}/>
    </form>
  </dialog.Dialog>
}

view TimetableFields(edit timetable: Draft<Timetable>, zone: Str, on.cancel) {
  <Field label="Name" value={edit @timetable.name} placeholder="Helpline" required autofocus/>
  <PeriodFields periods={edit @timetable.periods} zone={zone}/>
  <ClosedDateFields dates={edit @timetable.closed_dates}/>
  <footer>
    <button type="button" on.click={on.cancel()}>"Cancel"</button>
    <button class="primary">"Save timetable"</button>
  </footer>
}

view PeriodFields(edit periods: Draft<List<Period>>, zone: Str) {
  // Most days are like the one before, so a new row starts as that.
  fn add_period() {
    id = new_row_id()
    if @periods.last()?.value() is some(last) {
      weekday = Weekday.all[(Int(last.weekday) + 1) % 7]
      @periods.push(Draft.of(Period { ..last, id, weekday }))
    } else {
      edit added = @periods.add()
      added.id.set(id)
      added.weekday.set(:monday)
    }
  }

  <fieldset form-part={edit @periods}>
    <legend>"Opening periods"</legend>
    <ZoneNote zone={zone}/>
    for i, _period in @periods {
      <div class="row period" form-part={edit @periods[i]}>
        <select aria-label="Day of period {i + 1}" value={edit @periods[i].weekday}>
          for weekday in Weekday.all { <option value={weekday}>{weekday.label}</option> }
        </select>
        <input
          type="time"
          aria-label="Start of period {i + 1}"
          value={edit @periods[i].start}
          required
        />
        "to"
        <input
          type="time"
          aria-label="End of period {i + 1}"
          value={edit @periods[i].end}
          required
        />
        <RemoveButton aria-label="Remove period {i + 1}" on.click={_ = @periods.remove(i)}/>
      </div>
    }
    <div class="row">
      <button type="button" class="small" on.click={add_period()}>"Add a period"</button>
      <small class="muted">"To end at midnight, enter 12:00 am or 00:00."</small>
    </div>
  </fieldset>
}

view ClosedDateFields(edit dates: Draft<List<ClosedDate>>) {
  <fieldset>
    <legend>"Closed dates, such as holidays"</legend>
    for i, _date in @dates {
      <div class="row period">
        <input type="date" aria-label="Closed date {i + 1}" value={edit @dates[i].date} required/>
        <RemoveButton aria-label="Remove closed date {i + 1}" on.click={_ = @dates.remove(i)}/>
      </div>
    }
    <div class="row">
      <button type="button" class="small" on.click={@dates.add().id.set(new_row_id())}>
        "Add a closed date"
      </button>
    </div>
  </fieldset>
}

view RemoveButton(...button) {
  <button type="button" class="ghost icon" ...><Icon name={icons.x}/></button>
}

fn new_row_id() -> Int { Random.below(1 << 50) }
