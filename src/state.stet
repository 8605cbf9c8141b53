// What the server saves. Rows are held in memory, and each change is synced to a log on disk before
// the reply is sent. state/rules.stet has what every change must keep to.
import unicode
import server/members
import server/private_rows { Private }
import server/saved_state
import server/store
import ../share/catalog { Offer, Step, TaskDetails }
import ../share/channels { Channel }
import ../share/findings { Finding }
import ../share/option_id { OptionId, OptionKey }
import ../share/timetables { Timetable }
import ./roles { Role }

// These share this module's rights, so the tables needn't be opened for them.
part state/rules, state/old_reports, state/size_limit

// A form shows the message that follows each `where`.
pub type Name = Text
  where not it.is_blank() and it.char_count() <= 100, "Enter a name of up to 100 characters."

// A part of government that has tasks of its own, such as Parking.
pub data Service { name: Name, staff_ids: List<Text> = [] }

pub data ServiceIndexes { name: store.Index<Text> }

pub ServiceIndexes is store.Indexes<Text, Service> {
  fn add_keys(edit self, _id: Text, service: Service) {
    @name.add_unique(unicode.name_key(service.name))
  }
}

pub data Task {
  service_id: Text,
  details: TaskDetails,
  steps: List<Step> = [],
  is_published: Bool = false,
} where not is_published or not steps.is_empty()

pub fn Task.step(self, id: Str) -> Step? { @steps.first_where(step => step.id == id) }

pub fn Task.offer(self, step_id: Str, channel: Channel) -> Offer? {
  // The claims about reports call this too, and wouldn't notice a mistake in it.
  claim result == @steps.first_where(step => step.id == step_id)?.details.offer(channel)

  @step(step_id)?.details.offer(channel)
}

pub spec fn Task.uses(self, timetable_id: Str) -> Bool {
  any step in @steps {
    any channel: Channel { step.details.offer(channel)?.timetable_id == timetable_id }
  }
}

pub fn Task.timetable_ids(self) -> List<Text> {
  claim every id: Text { result.has(id) == @uses(id) }

  @steps.flat_map(step => step.details.timetable_ids())
}

pub data TaskIndexes { service: store.Index<Text> }

pub TaskIndexes is store.Indexes<Text, Task> {
  fn add_keys(edit self, _id: Text, task: Task) { @service.add(task.service_id) }
}

pub data SavedTimetable { details: Timetable }

// `revision` counts an option's reports and undos, starting from 1, so undoing an option's only
// report leaves a row whose `finding` is none. If the site goes back to older data, that count can
// be reached again. So each report or undo also has a `stamp`, which is a new id, and is "" on an
// earlier release's row. `contact` is the address or number that the sender was shown. It's only
// none until `fill_in_contacts` has run on an earlier release's row.
pub data SavedReport {
  finding: Finding?,
  at: Moment,
  revision: Int,
  contact: Text? = none,
  stamp: Text = "",
}

// The revision and the stamp that a screen has to send back. With no row, they're 0 and no stamp.
pub fn version_of(latest: read SavedReport?) -> (Int, Text) {
  if latest is some(row) { (row.revision, row.stamp) } else { (0, "") }
}

// What it takes to undo a report. `replaced` has each of its options' rows from just before.
pub data UndoRecord { author_id: Text, replaced: Map<OptionId, SavedReport?> }

pub data UndoIndexes { service: store.Index<Text> }

pub UndoIndexes is store.Indexes<Text, Private<UndoRecord>> {
  fn add_keys(edit self, _id: Text, row: Private<UndoRecord>) { @service.add(row.owner) }
}

// This keeps the titles, so that it still makes sense once its step is renamed or removed. An
// undo's `finding` is what the option went back to, and is none for "Not confirmed".
pub data HistoryEntry {
  at: Moment,
  author_id: Text,
  task_title: Text,
  step_title: Text,
  channel: Channel,
  finding: Finding?,
  is_undo: Bool = false,
}

pub type State {
  pub names: store.Table<Text, Name> = store.Table(),  // by user id
  pub services: store.Table<Text, Service, store.InMemory, ServiceIndexes> = store.Table(),
  pub tasks: store.Table<Text, Task, store.InMemory, TaskIndexes> = store.Table(),

  // By its service's id and its own, so an option can only find those of its own service.
  pub timetables: store.Table<(Text, Text), SavedTimetable> = store.Table(),

  // Each option's latest report. These are apart from the tasks, so that saving an edit of a task
  // can't put back an old one. Other files write them by `put_report`, whose callers main.stet
  // lists.
  pub readonly reports: store.Table<OptionKey, SavedReport> = store.Table(),

  // One for each report that hasn't been undone, by the id that its sender was given. A row's owner
  // is its first option's service. Other files add them by `add_undo_record`, whose callers
  // main.stet lists.
  pub readonly undo_records: store.Table<Text, Private<UndoRecord>, store.InMemory, UndoIndexes> =
    store.Table(),

  // Every report and undo, by its service's id and its own. A row's owner is its service.
  pub history: store.Table<(Text, Text), Private<HistoryEntry>> = store.Table(),
}

pub State is store.Tables { undo_records as "sent" }

pub const database = saved_state.Database<State>.new()

// Users sign in with an email address that they've shown is theirs. Their session is in a cookie.
pub const store_options: saved_state.Options = saved_state.Options {
  members: members.Options {
    token_transport: :cookie,
    names: :confirmed_emails,
    // This lets one editor disable another who has left.
    top_role: Role.editor.rank,
  },
}

pub fn State.put_report(edit self, option: OptionId, report: SavedReport) {
  @reports.put(option.key(), report)
}

pub fn State.add_undo_record(edit self, id: Str, service_id: Str, record: UndoRecord) {
  @undo_records.insert(id, Private(service_id, record))
}

pub fn State.remove_undo_record(edit self, id: Str) { @undo_records.remove(id) }

pub fn State.remove_reports(edit self, task_id: Str, step_id: Str) {
  for channel in Channel.all {
    @reports.remove(OptionId { task_id, step_id, channel }.key())
  }
}

pub fn State.works_for(self, user_id: Str, service_id: Str) -> Bool {
  // The rules and the code both call this, so only this claim would notice a mistake in it.
  claim result
    == (@services.row(service_id) is some(it) and any id in it.staff_ids { id == user_id })

  @services.get(service_id) is some(service) and service.staff_ids.has(user_id)
}

pub fn State.service_of(self, task: Task) -> Service {
  @services.get(task.service_id) else panic("every task belongs to a service")
}

pub fn State.timetable_for(self, task: Task, id: Str) -> Timetable {
  @timetables.get((task.service_id, id))?.details
    else panic("an option's timetable is its service's")
}

// Each comes with its id.
pub fn State.timetables_of(self, service_id: Str) -> List<(Text, Timetable)> {
  @timetables.all().under(service_id).map(row => (row.key().1, row.value().details))
}

pub fn State.task_using(self, service_id: Str, timetable_id: Str) -> Task? {
  own_tasks = @tasks.all_with_key(it => it.service, service_id).values()
  own_tasks.first_where(task => task.timetable_ids().has(timetable_id))
}
