// These tests break each rule in `State.rules` on purpose. The mutations never do, so nothing else
// would notice if a rule were weakened or removed.
import ../share/catalog { StepDetails }
import ../share/timetables { weekdays }
import ./helpers/editing { step }
import ./helpers/town { broken }

// Ann and Fay work for Parking, whose one option is broken. Bo works for Housing.
fn sample_state() -> State {
  var sample = State {}
  sample.services.insert("parking", Service { name: "Parking", staff_ids: ["ann", "fay"] })
  sample.services.insert("housing", Service { name: "Housing", staff_ids: ["bo"] })
  sample.tasks.insert("permit", task_of("parking"))
  sample.timetables.insert(("parking", "helpline"), open_for("08:00-18:00"))
  sample.reports.insert(outage_key, SavedReport {
    finding: broken,
    at: Moment.epoch(),
    revision: 2,
    stamp: "b",
  })

  sample.history.insert(("parking", "1"), entry_by("ann"))
  sample.add_undo_record("1", "housing", UndoRecord { author_id: "bo", replaced: Map() })
  sample
}

fn open_for(span: Str) -> SavedTimetable {
  SavedTimetable { details: weekdays("Helpline", [span]) }
}

fn entry_by(author_id: Str) -> Private<HistoryEntry> {
  Private("parking", HistoryEntry {
    at: Moment.epoch(),
    author_id,
    task_title: "Renew a permit",
    step_title: "Pay",
    channel: :online,
    finding: broken,
  })
}

const outage_key = OptionId { task_id: "permit", step_id: "pay", channel: :online }.key()

fn end_outage(edit db: State, revision: Int, stamp: Str = "c") {
  db.reports.put(outage_key, SavedReport { finding: :working, at: Moment.epoch(), revision, stamp })
  db.history.put(("parking", "2"), entry_by("ann"))
}

fn task_of(service_id: Str) -> Task {
  steps: List<Step> = [Step { id: "pay", details: step("Pay", [:online]) }]
  Task { service_id, details: TaskDetails { title: "Renew a permit" }, steps }
}

// Eve and Fay are editors, and everyone else is staff.
fn tx_of(user_id: Str) -> saved_state.Tx {
  role: Role = if user_id is "eve" | "fay" { :editor } else { :staff }
  saved_state.fake_tx(user_id, Moment.epoch(), role.rank)
}

// The name of the first rule that the edit breaks.
fn broken_rule_in(before: State, take tx: saved_state.Tx, make_edit: fn(edit State)) -> Text? {
  var after = copy before
  make_edit(edit after)
  saved_state.run_rules(before, after, edit tx)
  tx.broken_rule.map(rule => Text(rule.text()))
}

fn broken_rule(user_id: Str, make_edit: fn(edit State)) -> Text? {
  broken_rule_in(sample_state(), tx_of(user_id), make_edit)
}

fn is_allowed(user_id: Str, make_edit: fn(edit State)) -> Bool {
  broken_rule(user_id, make_edit) is none
}

test "only an editor can set someone else's name" {
  user = each("ann", "bo", "eve")
  expect is_allowed(user, db => db.names.put("ann", "Ann")) == (user != "bo")
}

test "only an editor changes services" {
  user = each("ann", "eve", "")
  expect is_allowed(user, db => db.services.put(each("parking", "new"), Service { name: "Roads" }))
    == (user == "eve")
}

test "only an editor changes tasks" {
  user = each("ann", "eve", "")
  expect is_allowed(user, db => db.tasks.put("new", task_of("parking"))) == (user == "eve")
  expect is_allowed(user, db => db.tasks.remove("permit")) == (user == "eve")
}

test "every task belongs to a service" {
  expect not is_allowed("eve", db => db.tasks.put("new", task_of("nowhere")))
  expect not is_allowed("eve", db => db.services.remove("parking"))
}

test "only an editor changes timetables" {
  (user, id) = (each("ann", "eve", ""), each("helpline", "new"))
  timetable = open_for("09:00-12:00")
  expect is_allowed(user, db => db.timetables.put(("parking", id), timetable)) == (user == "eve")
  expect is_allowed(user, db => db.timetables.remove(("parking", "helpline"))) == (user == "eve")
}

test "every timetable belongs to a service" {
  timetable = open_for("09:00-12:00")
  expect not is_allowed("eve", db => db.timetables.put(("nowhere", "new"), timetable))
  rule = broken_rule("eve", db => {
    db.services.remove("parking")
    db.tasks.remove("permit")
  })

  expect rule == "every timetable belongs to a service"
}

fn task_on_helpline(service_id: Str) -> Task {
  phone = Offer { contact: "555 0100", timetable_id: "helpline" }
  steps: List<Step> = [Step { id: "pay", details: StepDetails { title: "Pay", phone } }]
  Task { ..task_of(service_id), steps }
}

test "an option's timetable is its own service's" {
  service_id = each("parking", "housing")
  expect is_allowed("eve", db => db.tasks.put("new", task_on_helpline(service_id)))
    == (service_id == "parking")
}

test "a timetable that's in use isn't deleted" {
  var before = sample_state()
  before.tasks.put("permit", task_on_helpline("parking"))
  rule = broken_rule_in(before, tx_of("eve"), db => db.timetables.remove(("parking", "helpline")))
  expect rule == "a timetable that's in use isn't deleted"
}

test "a change of timetable doesn't report" {
  rule = broken_rule("fay", db => {
    db.timetables.put(("parking", "helpline"), open_for("09:00-12:00"))
    end_outage(edit db, 3)
  })

  expect rule == "an edit doesn't report on an existing task"
}

fn task_of_size(step_count: Int, is_published: Bool) -> Task {
  steps = List.filled_by(step_count, i => Step { id: "{i}", details: step("Pay", [:online]) })
  Task { ..task_of("parking"), steps, is_published }
}

// An earlier release could save a task of any size.
test "no task grows past the largest size, or is published while it's past that" {
  (had, has) = (each(399, 402), each(400, 401, 402, 403))
  (was_published, is_published) = (each(false, true), each(false, true))
  var before = sample_state()
  before.tasks.put("long", task_of_size(had, was_published))
  edited = task_of_size(has, is_published)
  rule = broken_rule_in(before, tx_of("eve"), db => db.tasks.put("long", edited))
  is_being_published = is_published and not was_published
  expect (rule is none) == (has == 400 or (has <= had and not is_being_published))
}

test "a task stays with its service" {
  service_id = each("parking", "housing")
  published = Task { ..task_of(service_id), is_published: true }
  expect is_allowed("eve", db => db.tasks.put("permit", published)) == (service_id == "parking")
}

test "only a service's own staff report on it" {
  expect is_allowed("ann", db => end_outage(edit db, 3))

  // The rule on the history would refuse them too.
  expect broken_rule(each("bo", "eve", ""), db => end_outage(edit db, 3))
    == "only a service's own staff report on it"
}

test "a report follows the latest one" {
  revision = each(1..5)
  expect is_allowed("ann", db => end_outage(edit db, revision)) == (revision == 3)
}

test "a report has a new stamp" {
  stamp = each("", "a", "b", "c")
  expect is_allowed("ann", db => end_outage(edit db, 3, stamp: stamp)) == (stamp == "c")
}

test "an editor who is on the staff can report, but not as part of an edit" {
  published = Task { ..task_of("parking"), is_published: true }
  expect is_allowed("fay", db => end_outage(edit db, 3))
  expect is_allowed("fay", db => db.tasks.put("permit", published))
  expect not is_allowed("fay", db => {
    db.tasks.put(each("permit", "new"), published)
    end_outage(edit db, 3)
  })
}

test "an editor can't join a service and report on it in one change" {
  rule = broken_rule("eve", db => {
    db.services.put("parking", Service { name: "Parking", staff_ids: ["eve"] })
    end_outage(edit db, 3)
  })

  // Eve has no account in these tests, so the rule on joining would refuse her too.
  expect rule == "an edit doesn't report on an existing task"
}

test "an edit can only confirm an option of a task that it adds" {
  task_id = each("permit", "new")
  first = SavedReport { finding: :working, at: Moment.epoch(), revision: 1, stamp: "c" }
  steps: List<Step> = [Step { id: "pay", details: step("Pay", [:online, :phone]) }]
  is_saved = is_allowed("fay", db => {
    db.tasks.put(task_id, Task { ..task_of("parking"), steps })
    db.reports.put(OptionId { task_id, step_id: "pay", channel: :phone }.key(), first)
    db.history.put(("parking", "2"), entry_by("fay"))
  })

  expect is_saved == (task_id == "new")
}

test "a report stays when its option is taken off the step" {
  steps: List<Step> = [Step { id: "pay", details: step("Pay", [:phone]) }]
  expect not is_allowed("fay", db => {
    db.tasks.put("permit", Task { ..task_of("parking"), steps })
    db.reports.remove(outage_key)
  })
}

test "a report is only removed along with its step" {
  expect not is_allowed(each("ann", "eve"), db => db.reports.remove(outage_key))
  expect is_allowed("eve", db => {
    db.reports.remove(outage_key)
    db.tasks.put("permit", Task { ..task_of("parking"), steps: [] })
  })
}

test "a change that reports adds to the service's history" {
  expect not is_allowed("ann", db => {
    end_outage(edit db, 3)
    db.history.remove(("parking", "2"))
  })
}

test "only a service's own staff add to its history" {
  user = each("ann", "bo", "eve")
  expect is_allowed(user, db => db.history.put(("parking", "2"), entry_by(user))) == (user == "ann")
  expect not is_allowed(user, db => db.history.put(("housing", "2"), entry_by(user)))
}

test "a service's history stays as it is until the service goes" {
  user = each("ann", "eve")
  expect not is_allowed(user, db => db.history.put(("parking", "1"), entry_by("bo")))
  expect not is_allowed(user, db => db.history.remove(("parking", "1")))
}

test "what an undo would put back is never edited" {
  stolen = Private("housing", UndoRecord { author_id: "ann", replaced: Map() })
  expect not is_allowed(each("ann", "bo", "eve"), db => db.undo_records.put("1", stolen))
  expect is_allowed("bo", db => db.undo_records.remove("1"))
}

test "a service's undo records go with it" {
  expect broken_rule("eve", db => db.services.remove("housing"))
    == "a service's undo records go with it"
  expect is_allowed("eve", db => {
    db.services.remove("housing")
    db.undo_records.remove("1")
  })
}

type Account = enabled | disabled | missing

test "only someone with an enabled account joins a service" {
  account: Account = each(:enabled, :disabled, :missing)
  var tx = tx_of("eve")
  gus = members.add_account(edit tx, "gus@example.com", members.no_password(), database)
  if account is :disabled {
    members.disable(edit tx, gus.id, members.allowed_by_app(), database)
  }

  id = if account is :missing { "nobody" } else { gus.id }
  joined = Service { name: "Roads", staff_ids: [id] }
  rule = broken_rule_in(sample_state(), tx, db => db.services.put(each("parking", "new"), joined))
  expect (rule is none) == (account is :enabled)
}

test "the rule on joining doesn't hold up an edit that keeps a service's staff" {
  renamed = Service { name: "Roads", staff_ids: ["ann"] }
  expect is_allowed("eve", db => db.services.put("parking", renamed))
}

test "an upgrade only gives a report that has no address the one that its option has" {
  (had, given) = (each(none, some("https://a.example")), each("https://town.example/apply", ""))
  finding = each(broken, Finding.working)
  var before = sample_state()
  latest = SavedReport { finding: broken, at: Moment.epoch(), revision: 2, contact: had }
  before.reports.put(outage_key, latest)
  upgraded = SavedReport { ..latest, finding, contact: given }
  rule = broken_rule_in(before, tx_of(""), db => db.reports.put(outage_key, upgraded))
  expect (rule is none) == (had is none and given != "" and finding == broken)
}
