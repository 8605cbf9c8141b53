// What staff do at a desk that's open in a tab. An option is named by its tile's label.
import test_tabs { BrowserTab, css }

pub fn report_working(desk: BrowserTab, option: Str) {
  desk.click(option)
  desk.click("Report working")
}

// The report is for these options, and any that were selected already.
pub fn report_outage(desk: BrowserTab, options: [Str], note: Text? = none, back_by: Text? = none) {
  for option in options { desk.click(option) }
  desk.click("Report outage")
  send_dialog(desk, note: note, back_by: back_by)
}

// For a dialog that's open already. A field that isn't given stays as it is.
pub fn send_dialog(desk: BrowserTab, note: Text? = none, back_by: Text? = none) {
  if note is some(text) { desk.type(css("textarea"), text) }
  if back_by is some(time) { desk.type(css("[name=back_by]"), time) }
  desk.click("Send report")
}
