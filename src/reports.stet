// How staff report that options are working or broken.
import calls
import server/backend { Tx }
import ../share/catalog { Offer }
import ../share/findings { Finding, SeenOption }
import ../share/option_id { OptionId, OptionKey }
import ./access
import ./history
import ./state { SavedReport, State, UndoRecord, version_of }

// Reports the same finding for each of the options. If any of them is refused, none is saved.
// Returns the id by which to undo it.
export mutation send(
  edit db: State,
  edit tx: Tx,
  options: List<SeenOption>,
  finding: Finding,
) -> Text {
  // If the sender's screen missed a report on any of the options, no report changes.
  spec is_up_to_date = every seen in options { is_latest(old db, seen) }

  claim is_up_to_date or (fails and identical(db.reports, (old db).reports))

  // Any other report is accepted, if it's for the sender's own options, its estimate is to come,
  // and it only confirms addresses and numbers that the sender was shown.
  claim succeeds
    == (is_up_to_date
      and not options.is_empty()
      and (if finding is :broken(outage) and outage.back_by is some(back_by) {
        back_by > (old tx).now
      })
      and every seen in options { can_report(old db, (old tx).user_id, seen, finding) })

  claim if fails { identical(db.reports, (old db).reports) }

  // Those options get the finding, and the rest are left alone.
  claim every key: OptionKey {
    if options.all(seen => seen.id().key() != key) {
      db.reports.row(key) == (old db).reports.row(key)
    }
  }

  claim if succeeds {
    every seen in options {
      db.reports.row(seen.id().key()) is some(report)
        and report.finding == finding
        and report.at == (old tx).now
        and report.revision == seen.revision + 1
        and (finding is not :working or report.contact == seen.contact)
    }
  }

  // It's filed for undoing under its sender, with just those options, each as it was.
  claim if succeeds {
    access.undo_record(db, result) is some(record)
      and record.author_id == (old tx).user_id
      and are_rows_of(record.replaced, old db, options)
  }

  if options.is_empty() { fail calls.invalid("Select at least one option.") }
  if finding is :broken(outage) and outage.back_by is some(back_by) and back_by <= tx.now {
    fail calls.invalid("That time has already passed.", field: "back_by")
  }

  record = UndoRecord { author_id: tx.user_id, replaced: rows_of(db, options) }
  save(edit db, edit tx, options, _ => copy finding)

  id = tx.new_id()
  service_id = access.task_to_report_on(db, tx.user_id, options[0].task_id).service_id
  db.add_undo_record(id, service_id, record)
  prove identical(access.undo_record(db, id), some(record)) and record.author_id == (old tx).user_id
  id
}

fn rows_of(db: State, options: [SeenOption]) -> Map<OptionId, SavedReport?> {
  claim are_rows_of(result, db, options)

  Map.of(options, seen => (seen.id(), db.reports.get(seen.id().key())))
}

spec fn are_rows_of(rows: Map<OptionId, SavedReport?>, db: State, options: [SeenOption]) -> Bool {
  (every seen in options { rows.has(seen.id()) }) and every option, row in rows {
    row == db.reports.row(option.key()) and any seen in options { seen.id() == option }
  }
}

spec fn is_latest(db: State, seen: SeenOption) -> Bool {
  latest = db.reports.row(seen.id().key())
  seen.revision == (latest?.revision else 0) and seen.stamp == (latest?.stamp else "")
}

// The option is listed, on a task of a service that this user works for. Unless the finding is an
// outage, it still has the address or number that they saw.
spec fn can_report(db: State, user_id: Str, seen: SeenOption, finding: Finding) -> Bool {
  db.tasks.row(seen.task_id) is some(task)
    and db.works_for(user_id, task.service_id)
    and task.offer(seen.step_id, seen.channel) is some(offer)
    and (finding is not :working or offer.contact == seen.contact)
}

// Every option is checked before any is saved, so naming one twice can't skip over a revision.
pub fn save(
  edit db: State,
  edit tx: Tx,
  options: [SeenOption],
  finding_for: fn(SeenOption) -> Finding,
) {
  claim every key: OptionKey {
    latest = (old db).reports.row(key)
    db.reports.row(key) == latest or db.reports.row(key)?.revision == (latest?.revision else 0) + 1
  }

  // It only reports on those options' tasks.
  claim every key: OptionKey {
    (task_id, _, _) = key
    db.reports.row(key) == (old db).reports.row(key) or options.any(seen => seen.task_id == task_id)
  }

  for checked, seen in options {
    invariant every i in 0..checked {
      can_report(db, tx.user_id, options[i], finding_for(options[i])) and is_latest(db, options[i])
    }

    check_option(db, tx.user_id, seen, finding_for(seen))
  }

  stamp = tx.new_id()
  for seen in options {
    report = SavedReport {
      finding: finding_for(seen),
      at: tx.now,
      revision: seen.revision + 1,
      contact: seen.contact,
      stamp,
    }

    db.put_report(seen.id(), report)
  }

  for option, seen in Map.of(options, it => (it.id(), it)) {
    history.record(edit db, edit tx, option, finding_for(seen))
  }
}

fn check_option(db: State, user_id: Str, seen: SeenOption, finding: Finding) {
  claim succeeds == (can_report(db, user_id, seen, finding) and is_latest(db, seen))

  ListedOption { name, offer } = listed_option(db, user_id, seen.id())
    else fail calls.invalid("An editor has removed one of those options, so nothing was saved.")

  (revision, stamp) = version_of(db.reports.get(seen.id().key()))
  if seen.revision != revision or seen.stamp != stamp {
    reason: Text = "there's a newer report on {name}"
    refusal = calls.invalid("Nothing was saved, because {reason}. Read that first.")
    fail refusal.with_code("newer_report")
  }

  if finding is :working and offer.contact != seen.contact {
    what = if seen.channel is :phone { "number" } else { "address" }
    reason: Text = "an editor has changed the {what} for {name}"
    fail calls.invalid("Nothing was saved, because {reason}. Check the new one first.")
  }
}

// `name` is for a refusal, as in “Pay the fee” by phone.
pub data ListedOption { name: Text, offer: Offer }

// Fails unless this user may report on its task, and is none if an editor has removed the option.
pub fn listed_option(db: State, user_id: Str, option: OptionId) -> ListedOption? {
  task = access.task_to_report_on(db, user_id, option.task_id)
  step = try task.step(option.step_id)
  offer = try step.details.offer(option.channel)
  ListedOption { name: "“{step.details.title}” {option.channel.phrase}", offer }
}
