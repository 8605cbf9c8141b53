// How staff take back a report that they sent.
import calls
import server/backend { Tx }
import ./access
import ./advice { report_on }
import ./history
import ./state { OptionKey, ReportedOption, SavedReport, State, option_key }

// Puts each of a report's options back as it was just before. If any is refused, none is put back.
export mutation report(edit db: State, edit tx: Tx, id: Text) {
  sent = access.own_report(db, tx.user_id, id)
  for option in sent.options { check_option(db, tx.user_id, option) }

  for option in sent.options { db.put_report(key_of(option), restored(option, tx.now)) }
  for option in sent.options { record(edit db, edit tx, option) }
  db.remove_sent(id)
}

fn check_option(db: State, user_id: Str, option: ReportedOption) {
  task = access.task_to_report_on(db, user_id, option.task_id)
  (some(step), some(_)) = (task.step(option.step_id), task.offer(option.step_id, option.channel))
    else fail calls.invalid("An editor has removed one of those options, so nothing was undone.")

  if db.reports.get(key_of(option))?.revision != revision_sent(option) {
    name: Text = "“{step.details.title}” {option.channel.phrase}"
    refusal = calls.invalid("Nothing was undone, because there's a newer report on {name}.")
    fail refusal.with_code("newer_report")
  }
}

// Only the revision moves on, so that a screen which missed the undo is refused as any old one is.
// A "working" keeps the address or number that it confirmed, whichever the option has now.
fn restored(option: ReportedOption, now: Moment) -> SavedReport {
  revision = revision_sent(option) + 1
  if option.earlier is some(earlier) { return SavedReport { ..earlier, revision } }
  SavedReport { finding: none, at: now, revision, contact: "" }
}

fn record(edit db: State, edit tx: Tx, option: ReportedOption) {
  ReportedOption { task_id, step_id, channel, earlier } = option
  offer = db.tasks.get(task_id)?.offer(step_id, channel) else panic("the option was checked")
  finding = report_on(offer, earlier)?.finding
  history.record(edit db, edit tx, task_id, step_id, channel, finding, is_undo: true)
}

// The revision that the report gave this option.
fn revision_sent(option: ReportedOption) -> Int { (option.earlier?.revision else 0) + 1 }

fn key_of(option: ReportedOption) -> OptionKey {
  option_key(option.task_id, option.step_id, option.channel)
}
