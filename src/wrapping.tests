// How long text is laid out on a phone. These need Chromium.
import test_tabs { BrowserTab, css, open_tab }
import server/scenarios
import ../share/catalog { Offer, StepDetails, TaskDetails }
import ../share/findings { Outage }
import ../share/timetables { closed_on, march, weekdays }
import ./helpers/accounts { id_of }
import ./helpers/at_desk { send_dialog }
import ./helpers/editing { add_draft, add_timetable, publish, step }
import ./helpers/test_task { TestTask }
import ./helpers/town { new_town }
import ./main { play }
import ./services
import ./tasks

with scenarios, test_tabs

test "guidance keeps its lines, and a long title wraps" {
  play(() => {
    town = new_town()
    added = town.add_task("W".repeat(60), [
      StepDetails { ..step("Apply", [:online]), guidance: "Bring:" },
      StepDetails { ..step("Collect", [:online]), guidance: "Bring:\nID\nA bill" },
    ])

    tab = open_tab("/")
    tab.resize(390, 800)
    expect not tab.overflows_horizontally(css("html"))
    tab.visit("/tasks/{added.id}")
    [one_line, three_lines] =
      tab.bounding_boxes(css(".directions > p")) else panic("there are two steps")
    expect (three_lines.height / one_line.height).round() == 3.0
    expect not tab.overflows_horizontally(css("html"))
  })
}

test "every screen fits a phone when each text is one word, as long as it may be" {
  set_time_limit(5m)
  play(() => {
    TestTask { id, service_id, editor, .. } = long_worded_task()
    tab = editor.open_tab("/")
    tab.resize(390, 800)
    var too_wide = List<Text>()
    screens: List<Text> = [
      "/",
      "/tasks/{id}",
      "/desk",
      "/editor",
      "/editor/{id}",
      "/services",
      "/services/{service_id}/timetables",
      "/people",
    ]
    for address in screens {
      tab.visit(address)
      if tab.overflows_horizontally(css("html")) { too_wide.push(address.replace(id, "ID")) }
    }

    tab.visit("/editor/{id}")
    tab.click(css(".step-row .end"))
    if tab.overflows_horizontally(css("dialog[open]")) { too_wide.push("editing a step") }
    tab.click("Cancel")
    tab.click(css(".step-row .ghost"))
    if tab.overflows_horizontally(css("dialog[open]")) { too_wide.push("removing a step") }
    tab.visit("/desk")
    for channel in ["online", "phone"] { tab.click(css(".for-{channel} input")) }
    tab.click("Report outage")
    if tab.overflows_horizontally(css("dialog[open]")) { too_wide.push("reporting") }
    send_dialog(tab, note: "W".repeat(500))
    expect is_in_window(tab, "Undo")
    if tab.overflows_horizontally(css("html")) { too_wide.push("offering to undo") }
    tab.visit("/services/{service_id}/timetables")
    tab.click(css(".timetable .end"))
    if tab.overflows_horizontally(css("dialog[open]")) { too_wide.push("editing a timetable") }
    expect too_wide == []
  })
}

test "guidance has as many lines as were typed, for visitors and for editors" {
  set_time_limit(5m)
  play(() => {
    town = new_town()
    texts: List<Text> = ["ID", "ID\nA bill", "ID\r\nA bill\r\nA pen", "ID\n\nA bill\nA pen"]
    steps = texts.map(guidance => StepDetails { ..step("Apply", [:online]), guidance })
    id = add_draft(town.editor, town.parking, "Appeal", steps)
    publish(town.editor, id)
    tab = town.editor.open_tab(each("/tasks/{id}", "/editor/{id}"))
    boxes = tab.bounding_boxes(css("h3 + p"))
    expect boxes.map(box => (box.height / boxes[0].height).round()) == [1.0, 2.0, 3.0, 4.0]
  })
}

test "a long dialog's Save button is in view in a window 800 pixels high" {
  set_time_limit(5m)
  play(() => {
    town = new_town()
    _ = add_timetable(town.editor, town.parking, weekdays("Helpline", [
      "08:00-12:00", "13:00-15:00", "16:00-18:00",
    ]))
    tab = town.editor.open_tab("/editor/{town.permit.id}")
    tab.resize(each(1280, 390), 800)
    tab.click("Edit Apply")
    expect is_in_dialog_frame(tab, "Save step")
    tab.click("Cancel")
    tab.click("Timetables")
    tab.click("Edit Helpline")
    expect is_in_dialog_frame(tab, "Save timetable")
    tab.type("End of period 15", "00:00")
    tab.type("Start of period 15", "00:00")
    tab.click("Save timetable")
    expect is_in_dialog_frame(tab, css(".field-error"))
  })
}

fn is_in_window(tab: BrowserTab, target: Str) -> Bool {
  box = tab.bounding_box(target)
  box.y >= 0.0 and box.y + box.height <= 800.0 and box.x + box.width <= 390.0
}

fn is_in_dialog_frame(tab: BrowserTab, target: Str) -> Bool {
  (box, frame) = (tab.bounding_box(target), tab.bounding_box(css("dialog[open]")))
  box.y >= frame.y and box.y + box.height <= min(frame.y + frame.height, 800.0)
}

// The editor works for its service. Its one step is down online and unconfirmed by phone,
// and its counter is closed.
fn long_worded_task() -> TestTask {
  (title, paragraph) = ("W".repeat(100), "W".repeat(500))
  editor = new_town().editor
  service = editor.send(Server.services.add("A" + title[1..]))
  editor.send(Server.services.set_staff(service, id_of(editor, "editor"), true))
  id = editor.send(Server.tasks.add(service, TaskDetails { title, summary: paragraph }))
  online = Offer { contact: "https://{paragraph[8..]}", hours: paragraph }
  phone = Offer { contact: paragraph, hours: paragraph }
  timetable = closed_on(weekdays(title, ["10:30-11:30", "12:30-22:30"]), [march(1), march(2)])
  counter = Offer { ..phone, timetable_id: add_timetable(editor, service, timetable).id }
  details = StepDetails { title, guidance: paragraph, online, phone, counter }
  editor.send(Server.tasks.add_step(id, details))
  publish(editor, id)
  long = TestTask(id, editor)
  long.report(title, :online, :broken(Outage { note: paragraph }))
  long.report(title, :counter, :working)
  long
}
