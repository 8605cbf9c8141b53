// Where staff report what's working.
import widgets/tabs
import ../../share/hours { Hours }
import ../../src/account
import ../../src/desk { OwnService }
import ./board { Board }
import ./history_table { HistoryTable }
import ./hours_parts { ZoneNote }
import ./layout { Layout }

view DeskScreen(edit service: Text = "") at "/desk" in Layout {
  live me = await Server.account.me()
  live mine = await Server.desk.my_services()
  live hours = await Server.desk.my_hours()
  live open = @mine.first_where(it => it.id == @service or @service.is_empty())

  // An editor can change which service comes first at any time. So the address names the one that
  // was opened, or a report could go to another.
  task stay_with_service {
    restart on @service, @open?.id

    if @open is some(open) { @service = open.id }
  }

  <title>"Service desk"</title>
  <hgroup>
    <h1>"{@open?.name else "Service"} desk"</h1>
    <p>"Select the options that have changed, and report them. Visitors' routes change at once."</p>
    <ZoneNote zone={@hours.zone}/>
  </hgroup>
  match @open {
    some(open) => {
      <tabs.Tabs
        id="services"
        aria-label="Your services"
        hidden={@mine.size == 1}
        items={@mine.map(it => it.id)}
        selected={open.id}
        on.select={@service = value}
      >
        view label(id) { {@mine.first_where(it => it.id == id)?.name else ""} }
      </tabs.Tabs>
      <tabs.Panel id="services"><Desk service={open} hours={@hours}/></tabs.Panel>
    }
    none if not @mine.is_empty() => {
      <div class="empty">
        <p>"You aren't on this service's staff. Choose one of your own."</p>
        <div class="row">
          for own in @mine {
            <a class="button" href="/desk?service={own.id}">{own.name}</a>
          }
        </div>
      </div>
    }
    none if @me?.is_editor == true => {
      <div class="empty">
        <p>"You don't report for any service. You can add yourself to one under Services."</p>
        <div class="row"><a class="button primary" href="/editor">"Go to the overview"</a></div>
      </div>
    }
    none => <p class="empty">"You aren't on any service's staff yet. An editor can add you."</p>
  }
}

view Desk(service: OwnService, hours: Hours) {
  <div class="stack roomy">
    if service.tasks.is_empty() {
      <p class="empty">"{service.name} has no tasks yet. An editor can add them."</p>
    } else {
      <Board key={service.id} all_tasks={service.tasks} hours={hours}/>
    }
    <div class="stack">
      <h2>"Recent reports"</h2>
      <HistoryTable key={service.id} service_id={service.id}/>
    </div>
  </div>
}
