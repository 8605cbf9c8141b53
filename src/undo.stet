// How staff take back a report that they sent.
import calls
import server/backend { Tx }
import ./access
import ./advice { report_on }
import ./history
import ./state { OptionId, SavedReport, State }

// Puts each of a report's options back as it was just before. If any is refused, none is put back.
export mutation report(edit db: State, edit tx: Tx, id: Text) {
  replaced = access.own_report(db, tx.user_id, id).replaced
  for option, earlier in replaced { check_option(db, tx.user_id, option, earlier) }

  for option, earlier in replaced { db.put_report(option.key(), restored(earlier, tx.now)) }
  for option, earlier in replaced { record(edit db, edit tx, option, earlier) }
  db.remove_sent(id)
}

fn check_option(db: State, user_id: Str, option: OptionId, earlier: SavedReport?) {
  task = access.task_to_report_on(db, user_id, option.task_id)
  (some(step), some(_)) = (task.step(option.step_id), task.offer(option.step_id, option.channel))
    else fail calls.invalid("An editor has removed one of those options, so nothing was undone.")

  if db.reports.get(option.key())?.revision != revision_after(earlier) {
    name: Text = "“{step.details.title}” {option.channel.phrase}"
    refusal = calls.invalid("Nothing was undone, because there's a newer report on {name}.")
    fail refusal.with_code("newer_report")
  }
}

// Only the revision moves on, so that a screen which missed the undo is refused as any old one is.
// A "working" keeps the address or number that it confirmed, whichever the option has now.
fn restored(earlier: SavedReport?, now: Moment) -> SavedReport {
  revision = revision_after(earlier) + 1
  if earlier is some(row) { return SavedReport { ..row, revision } }
  SavedReport { finding: none, at: now, revision, contact: "" }
}

fn record(edit db: State, edit tx: Tx, option: OptionId, earlier: SavedReport?) {
  OptionId { task_id, step_id, channel } = option
  offer = db.tasks.get(task_id)?.offer(step_id, channel) else panic("the option was checked")
  finding = report_on(offer, earlier)?.finding
  history.record(edit db, edit tx, task_id, step_id, channel, finding, is_undo: true)
}

// The revision of the report that replaced this row.
fn revision_after(earlier: SavedReport?) -> Int { (earlier?.revision else 0) + 1 }
