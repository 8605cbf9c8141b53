// Where an editor keeps one service's timetables.
import calls
import icons { Icon }
import widgets/dialog
import widgets/toasts
import ../../share/channels { Channel }
import ../../src/opening_hours { ListedTimetable, ServiceHours }
import ./hours_parts { WeeklyHours, ZoneNote }
import ./layout { Layout }
import ./timetable_forms { EditTimetableDialog, NewTimetableDialog }

view TimetablesScreen(id: Text) at "/services/{id}/timetables" in Layout {
  live service = await Server.opening_hours.of_service(id)
  var is_adding = false

  <title>"{@service.name} timetables"</title>
  <a class="back-link" href="/services"><Icon name={icons.arrow_left}/>"All services"</a>
  <header>
    <hgroup><h1>"{@service.name} timetables"</h1><ZoneNote zone={@service.zone}/></hgroup>
    <button class="primary" on.click={@is_adding = true}>"Add timetable"</button>
  </header>
  if @service.timetables.is_empty() {
    <p class="empty">
      "There are none yet, so all of this service's options count as always open."
    </p>
  }
  <div class="tiles large">
    for listed in @service.timetables { <TimetableCard listed={listed} service={@service}/> }
  </div>
  if @is_adding {
    <NewTimetableDialog service_id={id} zone={@service.zone} on.close={@is_adding = false}/>
  }
}

view TimetableCard(listed: ListedTimetable, service: ServiceHours) {
  live name = listed.timetable.name
  live decision = calls.deciding_on(listed)
  var is_editing = false

  fn give_to_all(channel: Channel) {
    given = await Server.opening_hours.give_to_all(@decision.seen, channel)
    toasts.show("Gave “{@name}” to {given.with_noun("option", "options")}.", kind: :success)
  }

  fn delete() {
    if await dialog.confirm("Delete “{@name}”?", accept: "Delete timetable", is_destructive: true) {
      await Server.opening_hours.delete(@decision.seen)
    }
  }

  <article class="card stack timetable">
    <div class="row">
      <h2>{@name}</h2>
      <button class="ghost small end" aria-label="Edit {@name}" on.click={@is_editing = true}>
        "Edit"
      </button>
      <button class="ghost small" aria-label="Delete {@name}" on.click={await delete()}>
        "Delete"
      </button>
    </div>
    <WeeklyHours timetable={listed.timetable} today={service.today}/>
    users = service.options.count(it => it.timetable_id == listed.id)
    <p class="muted">"Used by {users.with_noun("option", "options")}."</p>
    <fieldset>
      <legend>"Give it to the options that have no timetable"</legend>
      <div class="row">
        for channel in Channel.all {
          without = service.options.count(it => it.channel == channel and it.timetable_id is none)
          <button
            class="small"
            aria-label="All {channel.name} ({without}): give them {@name}"
            disabled={without == 0}
            on.click={await give_to_all(channel)}
          >
            "All {channel.name} ({without})"
          </button>
        }
      </div>
    </fieldset>
  </article>
  if @is_editing {
    <EditTimetableDialog listed={listed} zone={service.zone} on.close={@is_editing = false}/>
  }
}
