// The site goes back to older data while a desk stays open.
import test_tabs { BrowserTab, css }
import server/scenarios { TestClient, kill, main_host, start, wait }
import ../share/findings { Outage }
import ./main { play }
import ./sample { load_sample, sample_desk, sample_option }

with scenarios, test_tabs

data Backup { files: Map<Text, List<u8>> }

// The server is stopped meanwhile.
fn back_up() -> Backup {
  kill()
  files = main_host().edit_disk(disk => copy disk.files)
  start([])
  Backup { files }
}

fn Backup.restore(self) {
  kill()
  main_host().edit_disk(disk => { disk.files = @files })
  start([])
}

const ticket_by_phone = "Pay a parking ticket: Find your ticket by phone"

fn send_outage(tab: BrowserTab, note: Str) {
  tab.click("Report outage")
  tab.type(css("textarea"), note)
  tab.click("Send report")
}

fn public_note() -> Text? { sample_option("Find your ticket", :phone).outage()?.note }

// Returns the desk, where the outage "First" has been reported and is selected.
fn select_first_outage(editor: TestClient) -> BrowserTab {
  tab = sample_desk(editor, "Parking")
  tab.click(ticket_by_phone)
  send_outage(tab, "First")
  wait(1s)
  tab.click(ticket_by_phone)
  tab
}

test "a tile that was selected before the site went back can't end or replace a newer outage" {
  play(() => {
    editor = load_sample()
    backup = back_up()
    tab = select_first_outage(editor)
    backup.restore()
    colleague = sample_desk(editor, "Parking")
    colleague.click(ticket_by_phone)
    send_outage(colleague, "Second")
    wait(10s)

    is_outage = each(false, true)
    if is_outage { send_outage(tab, "Third") } else { tab.click("Report working") }
    wait(2s)
    expect public_note() == "Second"
    expect tab.has_text(css("body"), "there's a newer report on “Find your ticket” by phone")
    if is_outage { tab.click("Cancel") }
    expect not tab.is_checked(ticket_by_phone)

    tab.click(ticket_by_phone)
    tab.click("Report working")
    expect sample_option("Find your ticket", :phone).condition() is :working
  })
}

test "a tile that was selected before a restart that kept its data can still be reported on" {
  play(() => {
    tab = select_first_outage(load_sample())
    back_up().restore()
    wait(10s)
    tab.click("Report working")
    expect sample_option("Find your ticket", :phone).condition() is :working
  })
}
