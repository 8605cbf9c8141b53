// Gives an address or number to each report from before those were saved with them.
// src/upgrade.stet runs this as the server starts.
part of state

// An earlier release's report counts for the address or number that its option has now.
pub fn State.fill_in_contacts(edit self) {
  for (key, report) in @reports.all().to_list() {
    if report.contact is none { @reports.put(key, @with_contact(key, report)) }
  }
}

// An option that's been taken off its step gets "", which no address or number can match.
fn State.with_contact(self, key: OptionKey, report: SavedReport) -> SavedReport {
  SavedReport { ..report, contact: @offer_at(key)?.contact else "" }
}

fn State.offer_at(self, key: OptionKey) -> Offer? {
  (task_id, step_id, channel_name) = key
  @tasks.get(task_id)?.offer(step_id, try Channel.from_name(channel_name))
}

// Whether all that has happened to any report is what `fill_in_contacts` does.
fn only_fills_in_contacts(before: State, after: State) -> Bool {
  after.reports.all_changes(before.reports, (key, latest, report) => {
    latest is some(it) and it.contact is none and report == before.with_contact(key, it)
  })
}
