// Tasks that are as large as they may be. test/extreme_tasks.py has harder ones.
import calls { Edit, Seen }
import test_tabs { css, open_tab }
import time { Date }
import server/scenarios { anonymous }
import ../share/catalog { Offer, StepDetails }
import ../share/channels { Channel }
import ../share/hours_text
import ../share/timetables { Timetable, Weekday, closed_on, march, periods_on, weekdays }
import ./helpers/editing { add_draft, add_timetable, outline_of, publish, service_id_of, step }
import ./helpers/sample_town { sample_at_ten }
import ./helpers/test_task { TestTask }
import ./helpers/town { Town, new_town }
import ./main { play }
import ./opening_hours { ListedTimetable }
import ./tasks
import ./visitors

with scenarios, test_tabs

// It's closed for that many days from March 1st.
fn daily(span: Str, closed_days: Int = 0) -> Timetable {
  dates = List.filled_by(closed_days, i => Date.from_day_number(march(1).day_number() + i))
  closed_on(Timetable { name: "Daily", periods: periods_on(Weekday.all, [span]) }, dates)
}

fn offer_of(listed: ListedTimetable) -> Offer {
  Offer { contact: "https://town.example", timetable_id: listed.id }
}

test "300 steps in shifts, whose last counter is closed for two years, have a route" {
  set_time_limit(5m)
  play(() => {
    editor = sample_at_ten()
    parking = service_id_of(editor, "Parking")
    [online, phone, counter] = ["08:00-11:00", "12:00-15:00", "16:00-19:00"].map(
      span => offer_of(add_timetable(editor, parking, daily(span)))
    ) else panic("there are three")
    closed = offer_of(add_timetable(editor, parking, daily("08:00-11:00", closed_days: 730)))
    steps = List.filled(299, StepDetails { title: "Step", online, phone, counter })
    id = add_draft(
      editor,
      parking,
      "Appeal",
      steps + [StepDetails { title: "Collect", counter: closed }],
    )
    publish(editor, id)
    TestTask(id, editor).confirm_all()

    advice = anonymous().send(Server.visitors.route(id, []))
    expect advice.route == List.filled(300, Channel.counter)
    expect [0, 299].map(i => hours_text.slot(advice.slots[i], advice.hours.today))
      == ["today from 4 pm until 7 pm", "Wednesday, February 28, 2029 from 8 am until 11 am"]
    expect open_tab("/").is_visible("You can finish 5 of 7 tasks today")
  })
}

const too_large = "That would leave a task too large. It can have up to 400 steps, and every 100 opening periods and closed dates in its timetables count as another step."

// The task has 390 steps, and a timetable of 1,099 periods and closed dates, which counts as 10
// more.
test "no edit takes a task past the largest size, and the editor is told why" {
  set_time_limit(5m)
  play(() => {
    Town { editor, parking, .. } = new_town()
    full = add_timetable(editor, parking, daily("08:00-11:00", closed_days: 1092))
    other = add_timetable(editor, parking, weekdays("Other", ["08:00-11:00"]))
    details = StepDetails { ..step("Step", [:phone]), online: offer_of(full) }
    id = add_draft(editor, parking, "Appeal", List.filled(390, details))
    publish(editor, id)
    outline = outline_of(editor, id)
    first = outline.steps[0]

    expect editor.send(Server.tasks.add_step(id, details)) fails e and e.message == too_large
    with_other = Edit.of(details, StepDetails { ..details, phone: offer_of(other) })
    expect editor.send(Server.tasks.update_step(id, first.id, with_other)) fails e
      and e.message == too_large
    expect editor.send(Server.opening_hours.give_to_all(Seen.of(other), :phone)) fails e
      and e.message == too_large
    longer = Edit.of(full.timetable, daily("08:00-11:00", closed_days: 1093))
    expect editor.send(Server.opening_hours.update(parking, full.id, longer)) fails e
      and e.message == too_large
    expect outline_of(editor, id) == outline

    tab = editor.open_tab("/services/{parking}/timetables")
    tab.click(css("[aria-label^='All phone'][aria-label$='Other']"))
    expect tab.has_text(css("body"), too_large)

    editor.send(Server.tasks.remove_step(id, Seen.of(first)))
    _ = editor.send(Server.opening_hours.update(parking, full.id, longer))
  })
}

test "a step that's one too many stays in its dialog, and is saved once there's room" {
  set_time_limit(5m)
  play(() => {
    editor = sample_at_ten()
    steps = List.filled(400, step("Step", [:online]))
    draft = TestTask(add_draft(editor, service_id_of(editor, "Parking"), "Appeal", steps), editor)
    tab = editor.open_tab("/editor/{draft.id}")
    tab.click("Add step")
    tab.type("Title", "Sign")
    tab.click(css("dialog label", text: "Phone"))
    tab.type("Phone number", "555 0100")
    tab.click("Save step")
    expect tab.has_text(css("dialog[open]"), too_large)
    expect tab.value("Title") == "Sign" and tab.value("Phone number") == "555 0100"

    editor.send(Server.tasks.remove_step(draft.id, Seen.of(draft.outline().steps[0])))
    tab.click("Save step")
    saved = draft.outline().steps
    expect saved.size == 400
    expect saved[399].details == StepDetails { title: "Sign", phone: Offer { contact: "555 0100" } }
  })
}
