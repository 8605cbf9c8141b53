// What stays selected at the desk once a report has been refused.
import test_tabs { BrowserTab, css }
import server/scenarios { TestClient, wait }
import ../share/catalog { Offer }
import ./helpers/at_desk { report_outage, report_working, send_dialog }
import ./helpers/sample_town {
  load_sample, sample_desk, sample_option, sample_task, ticket_by_phone,
}
import ./helpers/test_task { TestTask }
import ./helpers/town { Town, broken, working_town }
import ./main { play }

with scenarios, test_tabs

// Returns the desk, whose dialog is still open.
fn change_number_after_refusal(editor: TestClient) -> BrowserTab {
  tab = sample_desk(editor, "Parking")
  report_outage(tab, [ticket_by_phone], back_by: "2027-03-01T08:00")
  expect tab.is_visible("That time has already passed.")

  ticket = TestTask(sample_task("Pay a parking ticket"), editor)
  ticket.set_offer("Find your ticket", :phone, Offer { contact: "555 0199" })
  wait(2s)
  tab
}

test "a tile whose number changed under a refused outage doesn't stay selected" {
  play(() => {
    tab = change_number_after_refusal(load_sample())
    before = sample_option("Find your ticket", :phone)
    tab.click("Cancel")
    if tab.is_checked(ticket_by_phone) { tab.click("Report working") }
    wait(2s)
    expect not tab.is_checked(ticket_by_phone)
    expect sample_option("Find your ticket", :phone) == before

    report_working(tab, ticket_by_phone)
    confirmed = sample_option("Find your ticket", :phone)
    expect confirmed.condition() is :working and confirmed.offer.contact == "555 0199"
  })
}

test "a number that changed under a refused outage doesn't hold it up" {
  play(() => {
    send_dialog(change_number_after_refusal(load_sample()), back_by: "2027-03-01T15:00")
    expect sample_option("Find your ticket", :phone).condition() is :broken
  })
}

// ## Any change, before or after any refusal

type Change = new_address | new_report
type Refusal = past_estimate | overtaken_outage | overtaken_working
type Timing = before_refusal | after_refusal | after_cancel

fn Change.happen(self, town: Town, title: Str) {
  match self {
    :new_address => town.permit.set_offer(title, :online, Offer { contact: "https://new.example" })
    :new_report => town.permit.report(title, :online, :working)
  }

  wait(2s)
}

// Ann selects three options, and Pay changes at some point. If it has an outage, she leaves that
// unticked, so it's selected but isn't sent. Apply is there to be overtaken.
test "once a report has been refused, just the options that haven't changed stay selected" {
  set_time_limit(5m)
  (refusal, change, timing) = (each(Refusal.all), each(Change.all), each(Timing.all))
  has_outage = each(false, true)
  play(() => {
    town = working_town()
    if has_outage { town.permit.report("Pay", :online, broken) }
    tab = town.ann.open_tab("/desk")
    tab.click("All online")
    if timing is :before_refusal { change.happen(town, "Pay") }
    if refusal is not :past_estimate { Change.new_report.happen(town, "Apply") }

    tab.click(if refusal is :overtaken_working { "Report working" } else { "Report outage" })
    if refusal is :past_estimate { tab.type(css("[name=back_by]"), "2027-03-01T08:00") }
    has_dialog = has_outage or refusal is not :overtaken_working
    if has_dialog { tab.click("Send report") }
    wait(2s)
    if timing is :after_refusal { change.happen(town, "Pay") }

    // A new address doesn't hold up an outage that's being written.
    if timing is not :after_cancel {
      is_kept = change is :new_address and refusal is not :overtaken_working
      expect is_selected(tab, "Pay") == is_kept
    }

    if has_dialog { tab.click("Cancel") }
    if timing is :after_cancel { change.happen(town, "Pay") }
    expect ["Apply", "Pay", "Collect"].map(title => is_selected(tab, title))
      == [refusal is :past_estimate, false, true]

    wait(1s)
    tab.click("Report working")
    expect tab.is_visible("0 options selected") and tab.is_visible("Undo")
  })
}

fn is_selected(tab: BrowserTab, title: Str) -> Bool {
  tab.is_checked(css(".task [aria-label='Renew a permit: {title} online']"))
}
