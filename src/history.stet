// Who reported what, which only a service's own staff may see.
import server/backend { Tx, User }
import server/private_rows { Private }
import ../share/channels { Channel }
import ../share/findings { Finding }
import ../share/option_id { OptionId }
import ./access
import ./account
import ./state { HistoryEntry, State }

const most_shown = 200

// An undo's `finding` is what the option went back to, and is none for "Not confirmed".
pub data PastReport {
  key id: Text,
  at: Moment,
  author: Text,
  task_title: Text,
  step_title: Text,
  channel: Channel,
  finding: Finding?,
  is_undo: Bool,
}

// The newest comes first.
export query recent(user: User, db: State, service_id: Text) -> List<PastReport> {
  claim succeeds == db.works_for(user.id, service_id)

  access.own_history(db, user, service_id, most_shown).map(((id, entry)) => PastReport {
    id,
    at: entry.at,
    author: account.name_of(db, entry.author_id),
    task_title: entry.task_title,
    step_title: entry.step_title,
    channel: entry.channel,
    finding: entry.finding,
    is_undo: entry.is_undo,
  })
}

// The caller has checked that the option exists.
pub fn record(
  edit db: State,
  edit tx: Tx,
  option: OptionId,
  finding: Finding?,
  is_undo: Bool = false,
) {
  task = db.tasks.get(option.task_id) else panic("the task exists")
  step = task.step(option.step_id) else panic("the step exists")
  entry = HistoryEntry {
    at: tx.now,
    author_id: tx.user_id,
    task_title: task.details.title,
    step_title: step.details.title,
    channel: option.channel,
    finding,
    is_undo,
  }

  db.history.insert((task.service_id, tx.new_id()), Private(task.service_id, entry))
}
