// The site goes back to older data while a desk stays open.
import test_tabs { BrowserTab, css }
import server/scenarios { TestClient, kill, main_host, start, wait }
import ./helpers/at_desk { report_outage, report_working }
import ./helpers/editing { service_id_of }
import ./helpers/sample_town {
  load_sample, sample_at_ten, sample_desk, sample_option, ticket_by_phone,
}
import ./helpers/town { Town, broken, new_town, pay_online }
import ./history
import ./main { play }
import ./reports
import ./undo

with scenarios, test_tabs

data Backup { files: Map<Text, List<u8>> }

// The server is stopped meanwhile.
fn back_up() -> Backup {
  kill()
  files = main_host().edit_disk(disk => copy disk.files)
  start([])
  Backup { files }
}

fn Backup.restore(self) {
  kill()
  main_host().edit_disk(disk => { disk.files = @files })
  start([])
}

fn public_note() -> Text? { sample_option("Find your ticket", :phone).outage()?.note }

// Returns the desk, where the outage "First" has been reported and is selected.
fn select_first_outage(editor: TestClient) -> BrowserTab {
  tab = sample_desk(editor, "Parking")
  report_outage(tab, [ticket_by_phone], note: "First")
  wait(1s)
  tab.click(ticket_by_phone)
  tab
}

test "a tile that was selected before the site went back can't end or replace a newer outage" {
  play(() => {
    editor = load_sample()
    backup = back_up()
    tab = select_first_outage(editor)
    backup.restore()
    colleague = sample_desk(editor, "Parking")
    report_outage(colleague, [ticket_by_phone], note: "Second")
    wait(10s)

    is_outage = each(false, true)
    if is_outage { report_outage(tab, [], note: "Third") } else { tab.click("Report working") }
    wait(2s)
    expect public_note() == "Second"
    expect tab.has_text(css("body"), "there's a newer report on “Find your ticket” by phone")
    if is_outage { tab.click("Cancel") }
    expect not tab.is_checked(ticket_by_phone)

    report_working(tab, ticket_by_phone)
    expect sample_option("Find your ticket", :phone).condition() is :working
  })
}

test "a tile that was selected before a restart that kept its data can still be reported on" {
  play(() => {
    tab = select_first_outage(load_sample())
    back_up().restore()
    wait(10s)
    tab.click("Report working")
    expect sample_option("Find your ticket", :phone).condition() is :working
  })
}

test "a report that was lost can't be undone, and the one after it stays" {
  play(() => {
    editor = sample_at_ten()
    backup = back_up()
    tab = sample_desk(editor, "Parking")
    report_outage(tab, [ticket_by_phone], note: "First")
    backup.restore()
    report_outage(sample_desk(editor, "Parking"), [ticket_by_phone], note: "Second")
    wait(10s)

    tab.click("Undo")
    expect tab.is_visible("That report has already been undone, or isn't one of yours.")
    expect public_note() == "Second"
    history = editor.send(Server.history.recent(service_id_of(editor, "Parking")))
    expect not history.any(it => it.is_undo)
  })
}

// ## Whatever was lost, and whatever came after

// Every outage reads the same, and an undo brings back an earlier report with its time. So an
// option can come to look just as it did, after just as many reports.
type Event = outage | working | undo

// `sent` has the reports that are still to be undone. Returns whether anything was saved.
fn happen(town: Town, events: [Event], edit sent: List<Text>) -> Bool {
  var is_changed = false
  for event in events {
    if event is :undo {
      id = sent.pop() else continue
      town.ann.send(Server.undo.report(id))
    } else {
      finding = if event is :outage { broken } else { :working }
      sent.push(town.ann.send(Server.reports.send([town.permit.seen("Pay", :online)], finding)))
    }

    is_changed = true
  }

  is_changed
}

const histories: List<List<Event>> = [[], [:outage], [:working], [:undo], [:outage, :undo]]

test "an old screen's report is saved just if the one that it showed is still the latest" {
  set_time_limit(5m)
  (kept, lost, later) = (each(histories[..2]), each(histories), each(histories))
  play(() => {
    town = new_town()
    var sent = List<Text>()
    _ = happen(town, kept, edit sent)
    backup = back_up()
    var lost_sent = copy sent
    is_lost = happen(town, lost, edit lost_sent)
    tab = town.ann.open_tab("/desk")
    tab.click(pay_online)

    backup.restore()
    is_overtaken = happen(town, later, edit sent)
    latest = town.permit.option("Pay", :online)
    wait(10s)
    report_outage(tab, [], note: "From the old screen.")
    if is_lost or is_overtaken {
      expect town.permit.option("Pay", :online) == latest
    } else {
      expect town.permit.option("Pay", :online)?.outage()?.note == "From the old screen."
    }
  })
}
