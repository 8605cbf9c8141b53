// What staff report about an option.
import json { Json }
import ./catalog { Contact, Paragraph }
import ./channels { Channel }
import ./option_id { OptionId }

// `back_by` is only an estimate. The option stays broken after that, until staff say otherwise.
pub data Outage { note: Paragraph = "", back_by: Moment? = none }

pub type Finding = working | broken(Outage)

pub data Report { finding: Finding, at: Moment }

// Visitors are sent all of a report, so it mustn't say who made it.
pub Report is Json

// An option as a screen showed it. If nobody had reported on it, it has revision 0 and no stamp.
// The first three fields are an OptionId, spelled out because pages that are already open send them
// so. Read them by `id`.
pub data SeenOption {
  task_id: Text,
  step_id: Text,
  channel: Channel,
  contact: Contact,
  revision: Int,
  stamp: Text = "",
}

pub fn SeenOption.id(self) -> OptionId {
  // The claims about reports call this too, and wouldn't notice a mistake in it.
  claim result.task_id == @task_id and result.step_id == @step_id and result.channel == @channel

  OptionId { task_id: @task_id, step_id: @step_id, channel: @channel }
}
