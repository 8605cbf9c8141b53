// How staff take back a report that they sent.
import calls
import server/backend { Tx }
import ../share/catalog { Offer }
import ../share/findings { Finding, SeenOption }
import ../share/option_id { OptionId, OptionKey }
import ./access
import ./history
import ./reports
import ./state { SavedReport, State, version_of }
import ./task_status { report_on }

// Puts each of a report's options back as it was just before. If any is refused, none is put back.
export mutation report(edit db: State, edit tx: Tx, id: Text) {
  spec record = access.undo_record(old db, id)
  spec user_id = (old tx).user_id

  // Only its sender can undo it, and they always can if nothing stands in the way of any option.
  claim succeeds
    == (record is some(it)
      and it.author_id == user_id
      and every option, earlier in it.replaced { can_undo(old db, user_id, option, earlier) })

  // All of its options go back, or none does, and no other changes.
  claim if fails { identical(db, old db) }
  claim if succeeds and record is some(it) {
    (every option, earlier in it.replaced { is_back(db.reports.row(option.key()), earlier) })
      and every key: OptionKey {
        if (every option, _ in it.replaced { option.key() != key }) {
          db.reports.row(key) == (old db).reports.row(key)
        }
      }
  }

  // There's no second undo, and nothing to redo it by.
  claim if succeeds {
    db.undo_records.row(id) is none and db.undo_records.differs_only_at((old db).undo_records, id)
  }

  // The history keeps every entry as it was, and gains one for each option.
  claim keeps_history(old db, db)
  claim if succeeds and record is some(it) {
    db.history.size() == (old db).history.size() + it.replaced.size
  }

  replaced = access.own_undo_record(db, tx.user_id, id).replaced
  for option, earlier in replaced { check_option(db, tx.user_id, option, earlier) }

  stamp = tx.new_id()
  for option, earlier in replaced { db.put_report(option, restored(earlier, tx.now, stamp)) }

  for option, earlier in replaced {
    invariant db.history.size() + _rest.size() == (old db).history.size() + replaced.size

    add_to_history(edit db, edit tx, option, earlier)
  }

  db.remove_undo_record(id)
}

// The option is listed, on a task of a service that this user works for, and has had no report or
// undo since the one that replaced `earlier`.
spec fn can_undo(db: State, user_id: Str, option: OptionId, earlier: SavedReport?) -> Bool {
  db.tasks.row(option.task_id) is some(task)
    and db.works_for(user_id, task.service_id)
    and task.offer(option.step_id, option.channel) is not none
    and db.reports.row(option.key())?.revision == (earlier?.revision else 0) + 1
}

spec fn is_back(latest: SavedReport?, earlier: SavedReport?) -> Bool {
  latest is some(row)
    and row.revision == (earlier?.revision else 0) + 2
    and row.finding == earlier?.finding
    and if earlier is some(was) { row.at == was.at and row.contact == was.contact }
}

spec fn keeps_history(before: State, after: State) -> Bool {
  every key: (Text, Text) {
    before.history.row(key) is none or identical(after.history.row(key), before.history.row(key))
  }
}

fn check_option(db: State, user_id: Str, option: OptionId, earlier: SavedReport?) {
  claim succeeds == can_undo(db, user_id, option, earlier)

  name = reports.listed_option(db, user_id, option)?.name
    else fail calls.invalid("An editor has removed one of those options, so nothing was undone.")

  if db.reports.get(option.key())?.revision != revision_after(earlier) {
    refusal = calls.invalid("Nothing was undone, because there's a newer report on {name}.")
    fail refusal.with_code("newer_report")
  }
}

// Only the revision and the stamp move on, so that a screen which missed the undo is refused as any
// old one is. A "working" keeps the address or number that it confirmed, whichever the option has.
fn restored(earlier: SavedReport?, now: Moment, stamp: Str) -> SavedReport {
  revision = revision_after(earlier) + 1
  if earlier is some(row) { return SavedReport { ..row, revision, stamp } }
  SavedReport { finding: none, at: now, revision, contact: "", stamp }
}

fn add_to_history(edit db: State, edit tx: Tx, option: OptionId, earlier: SavedReport?) {
  offer = db.tasks.get(option.task_id)?.offer(option.step_id, option.channel)
    else panic("the option was checked")
  finding = report_on(offer, earlier)?.finding
  history.record(edit db, edit tx, option, finding, is_undo: true)
}

// The revision of the report that replaced this row.
fn revision_after(earlier: SavedReport?) -> Int {
  (revision, _) = version_of(earlier)
  revision + 1
}

// A slip can always be taken back at once, and then leaves no trace in what anyone is told of any
// option, whichever address or number it has. Nothing calls this.
pub fn slip_leaves_no_trace(
  edit db: State,
  edit tx: Tx,
  options: List<SeenOption>,
  finding: Finding,
  key: OptionKey,
  offer: Offer,
) -> Bool fails nothing {
  claim result

  before = report_on(offer, db.reports.get(key))
  id = reports.send(edit db, edit tx, options, finding) catch _ { return true }
  report(edit db, edit tx, id) catch _ { return false }
  report_on(offer, db.reports.get(key)) == before
}
