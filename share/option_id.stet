// Which option is meant: one channel of one step of a task.
import ./channels { Channel }

pub data OptionId { task_id: Text, step_id: Text, channel: Channel }

// An OptionId as the key of its report, since a table's key can't be a record or hold a case.
pub type OptionKey = (Text, Text, Text)

pub fn OptionId.key(self) -> OptionKey {
  // The claims about reports and routes call this too, and wouldn't notice a mistake in it.
  claim result.0 == @task_id and result.1 == @step_id and result.2 == @channel.name

  (@task_id, @step_id, @channel.name)
}

// No two options share a key, so one's report is never taken for another's.
pub proof fn keys_differ(a: OptionId, b: OptionId) { claim (a.key() == b.key()) == (a == b) }
