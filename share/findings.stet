// What staff report about an option.
import json { Json }
import ./catalog { Contact, Paragraph }
import ./channels { Channel }

// `back_by` is only an estimate. The option stays broken after that, until staff say otherwise.
pub data Outage { note: Paragraph = "", back_by: Moment? = none }

pub type Finding = working | broken(Outage)

pub data Report { finding: Finding, at: Moment }

// Visitors are sent all of a report, so it mustn't say who made it.
pub Report is Json

// An option as a screen showed it. If nobody had reported on it, it has revision 0 and no stamp.
pub data SeenOption {
  task_id: Text,
  step_id: Text,
  channel: Channel,
  contact: Contact,
  revision: Int,
  stamp: Text = "",
}
