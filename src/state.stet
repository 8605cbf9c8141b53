// What the server saves, and the rules that it follows. Rows are held in memory, and each change is
// synced to a log on disk before the reply is sent.
import unicode
import server/members
import server/private_rows { Private }
import server/saved_state
import server/store
import ../share/catalog { Offer, Step, TaskDetails }
import ../share/channels { Channel }
import ../share/findings { Finding }
import ../share/timetables { Timetable }
import ./roles { Role }

// These share this module's rights, so the tables needn't be opened for them.
part state/old_reports, state/size_limit

// A form shows the message that follows each `where`.
pub type Name = Text
  where not it.is_blank() and it.char_count() <= 100, "Enter a name of up to 100 characters."

// A part of government that has tasks of its own, such as Parking.
pub data Service { name: Name, staff_ids: List<Text> = [] }

pub data ServiceIndexes { name: store.Index<Text> }

pub ServiceIndexes is store.Indexes<Text, Service> {
  fn add_keys(edit self, _id: Text, service: Service) {
    @name.add_unique(unicode.name_key(service.name))
  }
}

pub data Task {
  service_id: Text,
  details: TaskDetails,
  steps: List<Step> = [],
  is_published: Bool = false,
} where not is_published or not steps.is_empty()

pub fn Task.step(self, id: Str) -> Step? { @steps.first_where(step => step.id == id) }

pub fn Task.offer(self, step_id: Str, channel: Channel) -> Offer? {
  // The claims about reports call this too, and wouldn't notice a mistake in it.
  claim result == @steps.first_where(step => step.id == step_id)?.details.offer(channel)

  @step(step_id)?.details.offer(channel)
}

pub spec fn Task.uses(self, timetable_id: Str) -> Bool {
  any step in @steps {
    any channel: Channel { step.details.offer(channel)?.timetable_id == timetable_id }
  }
}

pub fn Task.timetable_ids(self) -> List<Text> {
  claim every id: Text { result.has(id) == @uses(id) }

  @steps.flat_map(step => step.details.timetable_ids())
}

pub data TaskIndexes { service: store.Index<Text> }

pub TaskIndexes is store.Indexes<Text, Task> {
  fn add_keys(edit self, _id: Text, task: Task) { @service.add(task.service_id) }
}

pub data SavedTimetable { details: Timetable }

// A task's id, a step's id and a channel's name.
pub type OptionKey = (Text, Text, Text)

pub fn option_key(task_id: Str, step_id: Str, channel: Channel) -> OptionKey {
  (task_id, step_id, channel.name)
}

// No two options share a key, so one's report is never taken for another's.
pub proof fn keys_differ(a: (Text, Text, Channel), b: (Text, Text, Channel)) {
  claim (option_key(a.0, a.1, a.2) == option_key(b.0, b.1, b.2)) == (a == b)
}

// `revision` counts an option's reports and undos, starting from 1, so undoing an option's only
// report leaves a row whose `finding` is none. If the site goes back to older data, that count can
// be reached again. So each report or undo also has a `stamp`, which is a new id, and is "" on an
// earlier release's row. `contact` is the address or number that the sender was shown. It's only
// none until `fill_in_contacts` has run on an earlier release's row.
pub data SavedReport {
  finding: Finding?,
  at: Moment,
  revision: Int,
  contact: Text? = none,
  stamp: Text = "",
}

pub data OptionId { task_id: Text, step_id: Text, channel: Channel }

pub fn OptionId.key(self) -> OptionKey {
  // The claims about undoing call this too, and wouldn't notice a mistake in it.
  claim result.0 == @task_id and result.1 == @step_id and result.2 == @channel.name

  option_key(@task_id, @step_id, @channel)
}

// What it takes to undo a report. `replaced` has each of its options' rows from just before.
pub data SentReport { author_id: Text, replaced: Map<OptionId, SavedReport?> }

pub data SentIndexes { service: store.Index<Text> }

pub SentIndexes is store.Indexes<Text, Private<SentReport>> {
  fn add_keys(edit self, _id: Text, row: Private<SentReport>) { @service.add(row.owner) }
}

// This keeps the titles, so that it still makes sense once its step is renamed or removed. An
// undo's `finding` is what the option went back to, and is none for "Not confirmed".
pub data HistoryEntry {
  at: Moment,
  author_id: Text,
  task_title: Text,
  step_title: Text,
  channel: Channel,
  finding: Finding?,
  is_undo: Bool = false,
}

pub type State {
  pub names: store.Table<Text, Name> = store.Table(),  // by user id
  pub services: store.Table<Text, Service, store.InMemory, ServiceIndexes> = store.Table(),
  pub tasks: store.Table<Text, Task, store.InMemory, TaskIndexes> = store.Table(),

  // By its service's id and its own, so an option can only find those of its own service.
  pub timetables: store.Table<(Text, Text), SavedTimetable> = store.Table(),

  // Each option's latest report. These are apart from the tasks, so that saving an edit of a task
  // can't put back an old one. Other files write them by `put_report`, whose callers main.stet
  // lists.
  pub readonly reports: store.Table<OptionKey, SavedReport> = store.Table(),

  // The reports that haven't been undone, by id. A row's owner is its first option's service. Other
  // files add them by `add_sent`, whose callers main.stet lists.
  pub readonly sent: store.Table<Text, Private<SentReport>, store.InMemory, SentIndexes> =
    store.Table(),

  // Every report and undo, by its service's id and its own. A row's owner is its service.
  pub history: store.Table<(Text, Text), Private<HistoryEntry>> = store.Table(),
}

pub State is store.Tables

pub const database = saved_state.Database<State>.new()

// Users sign in with an email address that they've shown is theirs. Their session is in a cookie.
pub const store_options: saved_state.Options = saved_state.Options {
  members: members.Options {
    token_transport: :cookie,
    names: :confirmed_emails,
    // This lets one editor disable another who has left.
    top_role: Role.editor.rank,
  },
}

pub State is saved_state.Stored {
  keeps_members = true
  keeps_jobs = true
  staff_role = Role.editor.rank  // This is the rank that `access.Editor` asks for.

  // This runs after every change, whichever mutation made it. If a rule is broken, nothing is
  // saved.
  fn rules(before: State, after: State, edit tx: saved_state.Tx) {
    // A new table won't compile until it's listed here.
    State { names, services, tasks, timetables, reports, sent, history } = after
    is_editor = tx.role >= Role.editor.rank

    only_own_name = names.all_changes(before.names, (user_id, _, _) => user_id == tx.user_id)
    tx.guard_rule("only an editor can set someone else's name", is_editor or only_own_name)

    is_same_catalog = services.all_changes(before.services, (_, _, _) => false)
      and tasks.all_changes(before.tasks, (_, _, _) => false)
      and timetables.all_changes(before.timetables, (_, _, _) => false)
    kept_catalog = tx.keeps_rule("only an editor changes the catalog", is_editor or is_same_catalog)
    proved require kept_catalog

    // Who may report on a task, and see it as a draft, depends on its service.
    stays_with_service = tasks.all_changes(before.tasks, (_, old_task, task) => {
      old_task is none or task is none or task?.service_id == old_task?.service_id
    })

    kept_service = tx.keeps_rule("a task stays with its service", stays_with_service)
    proved require kept_service

    tasks_fit = changed_tasks_fit(before, after)
    tx.guard_rule("no task grows past the largest size", tasks_fit, message: too_large)

    // Nobody reports anything in this change, so four of the rules below let it through.
    is_upgrade = only_fills_in_contacts(before, after)

    // This goes by the staff as they are afterward, so that the sample can load in one change. For
    // a task that was there already, a rule below makes sure that they're the same as before.
    only_own_options = is_upgrade or reports.all_changes(before.reports, (key, _, report) => {
      report is none
        or (tasks.get(key.0) is some(task) and after.works_for(tx.user_id, task.service_id))
    })

    kept_own_options = tx.keeps_rule("only a service's own staff report on it", only_own_options)
    proved require kept_own_options

    // A new report's revision is one more than its sender saw, so this refuses an old screen.
    follows_latest = is_upgrade or reports.all_changes(before.reports, (_, latest, report) => {
      report is none or report?.revision == (latest?.revision else 0) + 1
    })

    kept_order = tx.keeps_rule("a report follows the latest one", follows_latest)
    proved require kept_order

    // Later ids sort after earlier ones, so this also refuses a stamp that an undo has put back.
    is_stamped = is_upgrade or reports.all_changes(before.reports, (_, latest, report) => {
      report is none or (report?.stamp else "") > (latest?.stamp else "")
    })

    tx.guard_rule("a report has a new stamp", is_stamped)

    // An editor may be on the staff too, so the rules above would let an edit end an outage. The
    // sample only reports on the tasks that it adds.
    is_only_an_edit = is_same_catalog or reports.all_changes(before.reports, (key, _, report) => {
      report is none or not before.tasks.has(key.0)
    })

    kept_apart = tx.keeps_rule("an edit doesn't report on an existing task", is_only_an_edit)
    proved require kept_apart

    goes_with_step = reports.all_changes(before.reports, (key, _, report) => {
      report is not none or not after.has_step(key.0, key.1)
    })

    kept_reports = tx.keeps_rule("a report is only removed along with its step", goes_with_step)
    proved require kept_reports

    is_recorded = is_upgrade or reports.all_changes(before.reports, (key, _, report) => {
      report is none
        or (tasks.get(key.0) is some(task)
          and history.count_under(task.service_id) > before.history.count_under(task.service_id))
    })

    tx.guard_rule("a change that reports adds to the service's history", is_recorded)

    is_own_history = history.all_changes(before.history, (key, _, row) => {
      row is none or (row?.owner == key.0 and after.works_for(tx.user_id, key.0))
    })

    tx.guard_rule("only a service's own staff add to its history", is_own_history)

    is_history_kept = history.all_old_rows(before.history, row => not services.has(row.owner))
    tx.guard_rule("a service's history stays as it is until the service goes", is_history_kept)

    // An undo trusts this row for who sent the report, and for what to put back.
    is_sent_kept =
      sent.all_changes(before.sent, (_, old_row, row) => { old_row is none or row is none })

    kept_sent = tx.keeps_rule("what an undo would put back is never edited", is_sent_kept)
    proved require kept_sent

    only_enabled_join = services.all_changes(before.services, (id, _, service) => {
      (service?.staff_ids else []).all(user_id => {
        tx.members.get(user_id)?.disabled == false or before.works_for(user_id, id)
      })
    })

    tx.guard_rule("only someone with an enabled account joins a service", only_enabled_join)
  }

  fn invariants(before: State, after: State, edit checks: saved_state.Checks) {
    State { services, tasks, timetables, sent, .. } = after
    service_exists = tasks.all_new_values(before.tasks, it => it.service_id, id => services.has(id))
    no_tasks_left = services.all_changes(before.services, (id, _, _) => {
      services.has(id) or tasks.count_by(it => it.service, id) == 0
    })

    checks.guard_rule("every task belongs to a service", service_exists and no_tasks_left)

    has_service = timetables.all_changes(before.timetables, (key, _, timetable) => {
      timetable is none or services.has(key.0)
    })

    no_timetables_left = services.all_changes(before.services, (id, _, _) => {
      services.has(id) or timetables.count_under(id) == 0
    })

    checks.guard_rule("every timetable belongs to a service", has_service and no_timetables_left)

    no_sent_left = services.all_changes(before.services, (id, _, _) => {
      services.has(id) or sent.count_by(it => it.service, id) == 0
    })

    checks.guard_rule("a service's sent reports go with it", no_sent_left)

    timetables_exist = tasks.all_changes(before.tasks, (_, _, row) => {
      task = row else return true
      task.timetable_ids().all(id => timetables.has((task.service_id, id)))
    })

    checks.guard_rule("an option's timetable is its own service's", timetables_exist)

    only_unused_go = timetables.all_changes(before.timetables, (key, _, timetable) => {
      timetable is not none or after.task_using(key.0, key.1) is none
    })

    checks.guard_rule("a timetable that's in use isn't deleted", only_unused_go)
  }
}

pub fn State.put_report(edit self, key: OptionKey, report: SavedReport) {
  @reports.put(key, report)
}

pub fn State.add_sent(edit self, id: Str, service_id: Str, report: SentReport) {
  @sent.insert(id, Private(service_id, report))
}

pub fn State.remove_sent(edit self, id: Str) { @sent.remove(id) }

pub fn State.remove_reports(edit self, task_id: Str, step_id: Str) {
  for channel in Channel.all { @reports.remove(option_key(task_id, step_id, channel)) }
}

pub fn State.works_for(self, user_id: Str, service_id: Str) -> Bool {
  // The rules and the code both call this, so only this claim would notice a mistake in it.
  claim result
    == (@services.row(service_id) is some(it) and any id in it.staff_ids { id == user_id })

  @services.get(service_id) is some(service) and service.staff_ids.has(user_id)
}

pub fn State.service_of(self, task: Task) -> Service {
  @services.get(task.service_id) else panic("every task belongs to a service")
}

pub fn State.timetable_for(self, task: Task, id: Str) -> Timetable {
  @timetables.get((task.service_id, id))?.details
    else panic("an option's timetable is its service's")
}

// Each comes with its id.
pub fn State.timetables_of(self, service_id: Str) -> List<(Text, Timetable)> {
  @timetables.all().under(service_id).map(row => (row.key().1, row.value().details))
}

pub fn State.task_using(self, service_id: Str, timetable_id: Str) -> Task? {
  own_tasks = @tasks.all_with_key(it => it.service, service_id).values()
  own_tasks.first_where(task => task.timetable_ids().has(timetable_id))
}

fn State.has_step(self, task_id: Str, step_id: Str) -> Bool {
  // If this missed a step, the rule above would let its outages be removed.
  claim result == (@tasks.row(task_id) is some(it) and any step in it.steps { step.id == step_id })

  @tasks.get(task_id) is some(task) and task.steps.any(step => step.id == step_id)
}
