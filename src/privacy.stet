// Proves that a draft makes no difference to what an outsider is told. Each function makes a call,
// deletes a draft, and makes the call again. So any two drafts look alike, since both look like
// none. Nothing calls these.
import settings
import settings { Given }
import server/backend { Now, Tx }
import ../share/site_zone { SiteZone }
import ./access
import ./state { State }
import ./undo
import ./visitors
import ./visitors { RuledOut }

// This calls the query itself, since a proof about a helper would miss a refusal that the query
// adds. It gives both calls a zone, which may be any, as main does.
pub fn draft_changes_no_route(
  edit db: State,
  now: Now,
  zone: SiteZone,
  draft_id: Str,
  asked_id: Text,
  ruled_out: RuledOut,
) -> ProofOnly<Bool> fails nothing {
  claim result

  if db.tasks.get(draft_id)?.is_published != false { return proof_only(true) }
  with Given = settings.give(zone) {
    before = outcome(() => visitors.route(db, now, asked_id, ruled_out))
    db.tasks.remove(draft_id)
    after = outcome(() => visitors.route(db, now, asked_id, ruled_out))
    proof_only(identical(before, after))
  }
}

// This is all that a report or an undo reads of a task before it's accepted, and the only way for
// staff to ask about one by its id.
pub fn draft_changes_no_refusal(
  edit db: State,
  draft_id: Str,
  user_id: Str,
  asked_id: Str,
) -> ProofOnly<Bool> fails nothing {
  claim result

  draft = db.tasks.get(draft_id) else return proof_only(true)
  if draft.is_published or db.works_for(user_id, draft.service_id) { return proof_only(true) }
  before = outcome(() => access.task_to_report_on(db, user_id, asked_id))
  db.tasks.remove(draft_id)
  after = outcome(() => access.task_to_report_on(db, user_id, asked_id))
  proof_only(identical(before, after))
}

// Someone who tries to undo a report that isn't theirs can't tell whether there is one.
pub fn only_sender_can_tell(edit db: State, edit tx: Tx, id: Text) -> ProofOnly<Bool>
    fails nothing {
  claim result

  if outcome(() => access.own_undo_record(db, tx.user_id, id)) is :replied(_) {
    return proof_only(true)
  }

  before = outcome(() => undo.report(edit db, edit tx, id))
  db.remove_undo_record(id)
  after = outcome(() => undo.report(edit db, edit tx, id))
  proof_only(identical(before, after))
}

// A refusal can give a secret away too.
type Outcome<T, E> = replied(T) | refused(E)

fn outcome<T, E>(call: fn() -> T fails E) -> Outcome<T, E> {
  :replied(call() catch refusal { return :refused(refusal) })
}
