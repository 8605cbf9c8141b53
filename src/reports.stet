// How staff report that options are working or broken.
import calls
import server/backend { Tx }
import ../share/findings { Finding, Report, SeenOption }
import ./access
import ./history
import ./state { OptionKey, State, option_key }

// Reports the same finding for each of the options. If any of them is refused, none is saved.
export mutation send(edit db: State, edit tx: Tx, options: List<SeenOption>, finding: Finding) {
  // If the sender's screen missed a report on any of the options, no report changes.
  spec is_up_to_date = every seen in options { is_latest(old db, seen) }

  claim is_up_to_date or (fails and identical(db.reports, (old db).reports))

  // Any other report is accepted, if it's for the sender's own options and its estimate is to come.
  claim succeeds
    == (is_up_to_date
      and not options.is_empty()
      and (if finding is :broken(outage) and outage.back_by is some(back_by) {
        back_by > (old tx).now
      })
      and every seen in options { is_own_option(old db, (old tx).user_id, seen) })

  claim if fails { identical(db.reports, (old db).reports) }

  // Those options get the finding, and the rest are left alone.
  claim every key: OptionKey {
    if options.all(seen => key_of(seen) != key) { db.reports.row(key) == (old db).reports.row(key) }
  }

  claim if succeeds {
    every seen in options {
      db.reports.row(key_of(seen)) is some(report)
        and report.finding == finding
        and report.at == (old tx).now
        and report.revision == seen.revision + 1
    }
  }

  if options.is_empty() { fail calls.invalid("Select at least one option.") }
  if finding is :broken(outage) and outage.back_by is some(back_by) and back_by <= tx.now {
    fail calls.invalid("That time has already passed.", field: "back_by")
  }

  save(edit db, edit tx, options, _ => copy finding)
}

spec fn is_latest(db: State, seen: SeenOption) -> Bool {
  seen.revision == (db.reports.row(key_of(seen))?.revision else 0)
}

// The option is listed, on a task of a service that this user works for.
spec fn is_own_option(db: State, user_id: Str, seen: SeenOption) -> Bool {
  db.tasks.row(seen.task_id) is some(task)
    and db.works_for(user_id, task.service_id)
    and any step in task.steps {
      step.id == seen.step_id and step.details.offer(seen.channel) is not none
    }
}

// Every option is checked before any is saved, so naming one twice can't skip over a revision.
pub fn save(
  edit db: State,
  edit tx: Tx,
  options: [SeenOption],
  finding_for: fn(SeenOption) -> Finding,
) {
  for checked, seen in options {
    invariant every i in 0..checked {
      is_own_option(db, tx.user_id, options[i]) and is_latest(db, options[i])
    }

    check_option(db, tx.user_id, seen)
  }

  for seen in options {
    report = Report { finding: finding_for(seen), at: tx.now, revision: seen.revision + 1 }
    db.put_report(key_of(seen), report)
  }

  for seen in Set.of(options) { history.record(edit db, edit tx, seen, finding_for(seen)) }
}

fn check_option(db: State, user_id: Str, seen: SeenOption) {
  claim succeeds == (is_own_option(db, user_id, seen) and is_latest(db, seen))

  task = access.task_to_report_on(db, user_id, seen.task_id)
  step = task.steps.first_where(
    it => it.id == seen.step_id and it.details.offer(seen.channel) is not none
  ) else fail calls.invalid("An editor has removed one of those options, so nothing was saved.")

  if seen.revision != (db.reports.get(key_of(seen))?.revision else 0) {
    reason: Text = "there's a newer report on “{step.details.title}” {seen.channel.phrase}"
    refusal = calls.invalid("Nothing was saved, because {reason}. Read that first.")
    fail refusal.with_code("newer_report")
  }
}

fn key_of(seen: SeenOption) -> OptionKey {
  // The claims above call this too, and wouldn't notice a mistake in it.
  claim result.0 == seen.task_id and result.1 == seen.step_id and result.2 == seen.channel.name

  option_key(seen.task_id, seen.step_id, seen.channel)
}
