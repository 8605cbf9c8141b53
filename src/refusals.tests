// What stays selected at the desk once a report has been refused.
import calls { Edit }
import test_tabs { BrowserTab, css }
import server/scenarios { TestClient, wait }
import ../share/catalog { Offer }
import ./main { play }
import ./sample { load_sample, sample_desk, sample_option, sample_task }
import ./tasks { outline_of }
import ./town { with_offer }

with scenarios, test_tabs

fn send_with_estimate(tab: BrowserTab, estimate: Str) {
  tab.type(css("[name=back_by]"), estimate)
  tab.click("Send report")
}

const ticket_by_phone = "Pay a parking ticket: Find your ticket by phone"

// Returns the desk, whose dialog is still open.
fn change_number_after_refusal(editor: TestClient) -> BrowserTab {
  tab = sample_desk(editor, "Parking")
  tab.click(ticket_by_phone)
  tab.click("Report outage")
  send_with_estimate(tab, "2027-03-01T08:00")
  expect tab.is_visible("That time has already passed.")

  id = sample_task("Pay a parking ticket")
  find = copy outline_of(editor, id).steps[0]
  moved = with_offer(find.details, :phone, Offer { contact: "555 0199" })
  _ = editor.send(Server.tasks.update_step(id, find.id, Edit.of(find.details, moved)))
  wait(2s)
  tab
}

test "a tile whose number changed under a refused outage doesn't stay selected" {
  play(() => {
    tab = change_number_after_refusal(load_sample())
    before = sample_option("Find your ticket", :phone)
    tab.click("Cancel")
    if tab.is_checked(ticket_by_phone) { tab.click("Report working") }
    wait(2s)
    expect not tab.is_checked(ticket_by_phone)
    expect sample_option("Find your ticket", :phone) == before

    tab.click(ticket_by_phone)
    tab.click("Report working")
    confirmed = sample_option("Find your ticket", :phone)
    expect confirmed.condition() is :working and confirmed.offer.contact == "555 0199"
  })
}

test "a number that changed under a refused outage doesn't hold it up" {
  play(() => {
    send_with_estimate(change_number_after_refusal(load_sample()), "2027-03-01T15:00")
    expect sample_option("Find your ticket", :phone).condition() is :broken
  })
}
