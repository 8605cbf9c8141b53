// The editor's first screen: the tasks that nobody can finish, and then all of them.
import fields
import locale
import extra/data_table { DataTable }
import widgets/dialog
import ../../share/status { Standing, TaskStatus }
import ../../src/overview { BlockedTask }
import ../../src/sample
import ../../src/services
import ./layout { Layout }
import ./status_parts { OptionList, StandingBadge }
import ./task_forms { NewTaskDialog }

view OverviewScreen() at "/editor" in Layout {
  live all_tasks = await Server.overview.all_tasks()
  live blocked = await Server.overview.blocked()
  live all_services = await Server.services.list()
  var is_adding = false

  <title>"Overview"</title>
  <header>
    <hgroup><h1>"Overview"</h1><p>"What people can and can't get done right now."</p></hgroup>
    if not @all_services.is_empty() {
      <button class="primary" on.click={@is_adding = true}>"Add task"</button>
    }
  </header>
  if @is_adding {
    <NewTaskDialog all_services={@all_services} on.close={@is_adding = false}/>
  }
  if @all_tasks.is_empty() {
    <GettingStarted has_services={not @all_services.is_empty()}/>
  } else {
    <Figures published={@all_tasks.filter(task => task.is_published)} blocked={@blocked.size}/>
    <section>
      <h2>"No working route"</h2>
      if @blocked.is_empty() {
        <p class="alert success">"Every published task has a working route."</p>
      }
      for entry in @blocked key entry.task.id { <BlockedCard blocked={entry}/> }
    </section>
    <section>
      <h2>"All tasks"</h2>
      <TaskTable all_tasks={@all_tasks}/>
    </section>
  }
}

view GettingStarted(has_services: Bool) {
  fn load_sample() {
    detail = "The public will see made-up numbers and outages as soon as it's loaded."
    if await dialog.confirm(
      "Publish the sample tasks?",
      detail: detail,
      accept: "Publish the sample",
    ) {
      await Server.sample.load()
    }
  }

  <div class="empty">
    <h2>"There are no tasks yet"</h2>
    if has_services {
      <p>"Add one, break it into steps, and publish it."</p>
    } else {
      <p>"Each task belongs to a service, so start with one of those. Or try a made-up town."</p>
      <div class="row">
        <a class="button primary" href="/services">"Add a service"</a>
        <button on.click={await load_sample()}>"Load sample tasks"</button>
      </div>
    }
  </div>
}

view Figures(published: [TaskStatus], blocked: Int) {
  <dl class="stats">
    <div><dt>"Published tasks"</dt><dd>"{published.size}"</dd></div>
    <div><dt>"With no route"</dt><dd class.danger={blocked > 0}>"{blocked}"</dd></div>
    <div><dt>"Options not working"</dt><dd>"{published.sum(it => it.count(:broken))}"</dd></div>
    <div>
      <dt>"Options not confirmed"</dt><dd>"{published.sum(it => it.count(:unconfirmed))}"</dd>
    </div>
  </dl>
}

view BlockedCard(blocked: BlockedTask) {
  <article class="card stack blocked">
    <hgroup>
      <h3><a href="/editor/{blocked.task.id}">{blocked.task.title}</a></h3>
      <p>
        "{blocked.task.service_name} · "
        if blocked.staff.is_empty() {
          <a href="/services">"Give this service some staff"</a>
        } else {
          "Ask {locale.list(blocked.staff, :disjunction)}"
        }
      </p>
    </hgroup>
    for step in blocked.task.blocked_steps([]) {
      <h4>"Stuck at “{step.title}”"</h4>
      <OptionList options={step.options}/>
    }
  </article>
}

data TaskRow {
  id: Text,
  title: Text,
  service: Text,
  standing: Standing,
  working: Int,
  broken: Int,
  unconfirmed: Int,
}

TaskRow is fields.Fields

fn TaskRow.new(shown: TaskStatus) -> TaskRow {
  TaskRow {
    id: shown.id,
    title: shown.title,
    service: shown.service_name,
    standing: shown.standing(),
    working: shown.count(:working),
    broken: shown.count(:broken),
    unconfirmed: shown.count(:unconfirmed),
  }
}

view TaskTable(all_tasks: [TaskStatus]) {
  live standings =
    Standing.all.map(it => data_table.FilterOption { value: it.name, label: it.label })
  live columns = [
    data_table.column("title", "Task", cell_class: "wrap"),
    data_table.column("service", "Service", filter: true),
    data_table.column("standing", "Status", options: @standings),
    data_table.column("working", "Working"),
    data_table.column("broken", "Not working"),
    data_table.column("unconfirmed", "Not confirmed"),
  ]
  live rows = all_tasks.map(it => TaskRow(it))
  live table = data_table.table(@rows, row => row.id, @columns, default_sort: "standing,title")

  <DataTable table={@table} label="All tasks">
    view cell(row, field) {
      match field {
        "title" => <a class="row-link" href="/editor/{row.id}">{row.title}</a>
        "standing" => <StandingBadge standing={row.standing}/>
        else => "{@table.cell_text(row, field)}"
      }
    }
  </DataTable>
}
