// Where an editor adds services, and chooses each one's staff.
import calls
import editing { Draft }
import text_search
import widgets/combobox { MultiSelect, Option }
import widgets/dialog
import ../../share/status { TaskStatus }
import ../../src/overview
import ../../src/people { Person }
import ../../src/services { ListedService }
import ./layout { Layout }
import ./status_parts { StandingBadge }

view ServicesScreen() at "/services" in Layout {
  live all_services = await Server.services.list()
  live everyone = await Server.people.list()
  live all_tasks = await Server.overview.all_tasks()

  <title>"Services"</title>
  <header>
    <hgroup>
      <h1>"Services"</h1>
      <p>"Only a service's own staff can report on its options."</p>
    </hgroup>
    <NewServiceForm/>
  </header>
  if @all_services.is_empty() {
    <p class="empty">"There are no services yet. Add one, such as Parking or Housing."</p>
  }
  <div class="tiles large">
    for service in @all_services {
      own_tasks = @all_tasks.filter(it => it.service_name == service.name)
      <ServiceCard service={service} own_tasks={own_tasks} everyone={@everyone}/>
    }
  </div>
}

view NewServiceForm() {
  <form
    class="row"
    on.submit={
      _ = await Server.services.add(form)
      form.reset()
    }
  >
    <div><input name="name" aria-label="New service" placeholder="New service" required/></div>
    <button class="primary">"Add service"</button>
  </form>
}

view ServiceCard(service: ListedService, own_tasks: [TaskStatus], everyone: [Person]) {
  live decision = calls.deciding_on(service)
  var is_renaming = false

  <article class="card stack">
    if @is_renaming {
      <RenameForm service={service} on.close={@is_renaming = false}/>
    } else {
      <div class="row">
        <h2>{service.name}</h2>
        <button
          class="ghost small end"
          aria-label="Rename {service.name}"
          on.click={@is_renaming = true}
        >
          "Rename"
        </button>
        <button
          class="ghost small"
          aria-label="Delete {service.name}"
          on.click={
            if await dialog.confirm(
              "Delete {service.name}?",
              accept: "Delete",
              is_destructive: true,
            ) {
              await Server.services.delete(@decision.seen)
            }
          }
        >
          "Delete"
        </button>
      </div>
    }
    <StaffPicker service={service} everyone={everyone}/>
    <a href="/services/{service.id}/timetables" aria-label="Timetables of {service.name}">
      "Timetables ({service.timetables.size})"
    </a>
    <ul class="list">
      for shown in own_tasks {
        <li>
          <div><a href="/editor/{shown.id}">{shown.title}</a></div>
          <StandingBadge standing={shown.standing()}/>
        </li>
      }
    </ul>
    if own_tasks.is_empty() { <a href="/editor">"Add its first task from the overview"</a> }
  </article>
}

view RenameForm(service: ListedService, on.close) {
  var draft = Draft.of(service.name)

  <form
    class="row"
    edits={edit @draft}
    key={service.id}
    on.submit={
      await Server.services.rename(service.id, form)
      on.close()
    }
  >
    <div><input aria-label="Name" value={edit @draft} required autofocus/></div>
    <button class="primary">"Save"</button>
    <button type="button" on.click={on.close()}>"Cancel"</button>
  </form>
}

view StaffPicker(service: ListedService, everyone: [Person]) {
  var typed = ""
  live staff = everyone.filter(person => service.staff_ids.has(person.id))
  live matches = everyone.filter(person => {
    not person.is_disabled and text_search.contains("{person.name} {person.email}", @typed)
  })

  // This sends only who was added or removed, so it can't undo another editor's change.
  fn choose(chosen: [Option]) {
    for person in everyone {
      is_chosen = chosen.any(option => option.value == person.id)
      if is_chosen != service.staff_ids.has(person.id) {
        Server.services.set_staff(service.id, person.id, is_chosen)
      }
    }
  }

  <MultiSelect
    aria-label="Staff of {service.name}"
    placeholder="Add staff"
    chosen={@staff.map(as_option)}
    options={@matches.map(as_option)}
    on.search={@typed = value}
    on.change={choose(value)}
  >
    view row(option) {
      email = everyone.first_where(person => person.id == option.value)?.email else ""
      "{option.label} ({email})"
    }
  </MultiSelect>
  if @staff.all(person => person.is_disabled) {
    <p class="status warning">"Nobody can report for this service."</p>
  }
}

fn as_option(person: Person) -> Option { Option { value: person.id, label: person.name } }
