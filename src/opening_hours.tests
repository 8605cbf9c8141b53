import tasks as at_once
import test_tabs { BrowserTab, css }
import server/scenarios { TestClient, wait }
import ../share/catalog { Offer, StepDetails }
import ../share/timetables { closed_on, march, weekdays }
import ./helpers/accounts { invited }
import ./helpers/editing { add_draft, add_timetable, outline_of, step }
import ./helpers/town { Town, new_town, working_town }
import ./history
import ./main { play }
import ./overview
import ./services
import ./tasks

with scenarios

// Of every service, in the order of their names.
fn saved_timetables(editor: TestClient) -> List<ListedTimetable> {
  editor.send(Server.services.list()).flat_map(service => service.timetables)
}

fn helpline() -> Timetable { weekdays("Helpline", ["08:00-18:00"]) }

fn phone_step(timetable_id: Str) -> StepDetails {
  StepDetails { title: "Call", phone: Offer { contact: "555 0100", timetable_id } }
}

// A Timetable can't hold these, so they're sent as text.
test "a timetable needs periods that end after they start, and don't overlap" {
  (spans, refusal): (List<Text>, Text?) = each(
    ([], "Add at least one opening period."),
    (["09:00-09:00"], "A period has to end after it starts."),
    (["17:00-09:00"], "A period has to end after it starts."),
    (["09:00-13:00", "12:00-17:00"], "Periods on the same day can't overlap."),
    (["09:00-12:00:30"], "Give the times to the minute."),
    (["09:00-12:00", "12:00-00:00"], none),
  )

  play(() => {
    town = new_town()
    periods = List.filled_by(spans.size, i => {
      `{"id":` + "{i}" + `,"weekday":"monday","start":"` + spans[i].replace("-", `","end":"`) + `"}`
    })

    timetable = `{"name":"Counter","periods":[` + periods.join(",") + "]}"
    body = `{"service_id":"` + town.parking + `","timetable":` + timetable + "}"
    reply = town.editor.post("/_calls/opening_hours/add", body)
    expect if refusal is some(reason) { reply.contains(reason) } else { reply.status() == 200 }
    expect saved_timetables(town.editor).size == (if refusal is none { 1 } else { 0 })
  })
}

test "staff can't add, change or delete even their own service's timetable" {
  play(() => {
    town = new_town()
    saved = add_timetable(town.editor, town.parking, helpline())
    change = Edit.of(helpline(), closed_on(helpline(), [march(8)]))
    expect town.ann.send(Server.opening_hours.add(town.parking, helpline())) fails e
      and e.kind is :forbidden
    expect town.ann.send(Server.opening_hours.update(town.parking, saved.id, change)) fails e
      and e.kind is :forbidden
    expect town.ann.send(Server.opening_hours.delete(Seen.of(saved))) fails e
      and e.kind is :forbidden
    expect town.ann.send(Server.opening_hours.give_to_all(Seen.of(saved), :phone)) fails e
      and e.kind is :forbidden
    expect saved_timetables(town.editor) == [saved]
  })
}

test "Housing's option can't have Parking's timetable" {
  play(() => {
    town = new_town()
    details = phone_step(add_timetable(town.editor, town.parking, helpline()).id)
    housing = town.editor.send(Server.services.add("Housing"))
    repair = add_draft(town.editor, housing, "Ask for a repair", [step("Ask", [:phone])])
    ask = copy outline_of(town.editor, repair).steps[0]
    change = Server.tasks.update_step(repair, ask.id, Edit.of(ask.details, details))
    expect town.editor.send(change) fails e and e.message.contains("another service")
    expect town.editor.send(Server.tasks.add_step(repair, details)) fails e
      and e.message.contains("another service")
    town.editor.send(Server.tasks.add_step(town.permit.id, details))
  })
}

test "a timetable that only a draft uses can't be deleted" {
  play(() => {
    town = new_town()
    saved = add_timetable(town.editor, town.parking, helpline())
    appeal = add_draft(town.editor, town.parking, "Appeal", [phone_step(saved.id)])
    deletion = Server.opening_hours.delete(Seen.of(saved))
    expect town.editor.send(deletion) fails e
      and e.message == "This timetable can't be deleted while “Appeal” uses it."
    town.editor.send(Server.tasks.delete(Seen.of(outline_of(town.editor, appeal))))
    town.editor.send(deletion)
    expect saved_timetables(town.editor).is_empty()
  })
}

test "one press gives a timetable to just its service's options on that channel that have none" {
  play(() => {
    Town { editor, ann, parking, permit, .. } = working_town()
    (line, own) = (
      add_timetable(editor, parking, helpline()),
      add_timetable(editor, parking, weekdays("Appeals", ["09:00-12:00"])),
    )
    appeal = add_draft(editor, parking, "Appeal", [phone_step(own.id), step("Ask", Channel.all)])
    housing = editor.send(Server.services.add("Housing"))
    repair = add_draft(editor, housing, "Ask for a repair", [step("Ask", [:phone])])

    press = Server.opening_hours.give_to_all(Seen.of(line), :phone)
    expect editor.send(press) == 3 and editor.send(press) == 0
    offers =
      [permit.id, appeal, repair].flat_map(id => outline_of(editor, id).steps).map(it => it.details)
    expect offers.map(it => it.phone?.timetable_id)
      == [line.id, line.id, none, own.id, line.id, none]
    expect offers.flat_map(it => it.timetable_ids()).size == 4
    expect offers[0].phone?.hours == "9 to 5"
    expect editor.send(Server.overview.one_task(permit.id)).count(:working) == 7
    expect ann.send(Server.history.recent(parking)).size == 7
  })
}

test "an old screen can't replace or delete a timetable that has changed, or delete its service" {
  play(() => {
    editor = new_town().editor
    housing = editor.send(Server.services.add("Housing"))
    saved = add_timetable(editor, housing, helpline())
    listed = copy editor.send(Server.services.list())[0]
    holiday = closed_on(helpline(), [march(8)])
    _ = editor.send(Server.opening_hours.update(housing, saved.id, Edit.of(helpline(), holiday)))

    longer = Edit.of(helpline(), weekdays("Helpline", ["08:00-18:00", "19:00-20:00"]))
    expect editor.send(Server.opening_hours.update(housing, saved.id, longer)) fails e
      and e.code == "changed_elsewhere"
    for call in [
      Server.opening_hours.delete(Seen.of(saved)),
      Server.services.delete(Seen.of(listed)),
    ] {
      expect editor.send(call) fails e and e.code == "changed_elsewhere"
    }

    expect saved_timetables(editor).map(it => it.timetable) == [holiday]
    editor.send(Server.services.delete(Seen.of(editor.send(Server.services.list())[0])))
    expect editor.send(Server.opening_hours.update(housing, saved.id, longer)) fails e
      and e.kind is :not_found
  })
}

test "of three edits of a timetable at once, just one is saved" {
  play(() => {
    town = new_town()
    saved = add_timetable(town.editor, town.parking, helpline())
    edits = [8, 9, 10].map(day => closed_on(helpline(), [march(day)]))
    simulate(only: [], () => {
      replies = at_once.map_index(
        3,
        i => town.editor.post_call(
          Server.opening_hours.update(town.parking, saved.id, Edit.of(helpline(), edits[i]))
        ),
      )
      expect replies.count(reply => reply.status() == 200) == 1
      winner = replies.find_where(reply => reply.status() == 200) else panic("there's one")
      expect saved_timetables(town.editor)[0].timetable == edits[winner]
    })
  })
}

test "if a timetable is used and deleted at once, just one of those happens" {
  play(() => {
    town = new_town()
    saved = add_timetable(town.editor, town.parking, helpline())
    simulate(only: [], () => {
      (used, deleted) = at_once.all(
        () => town.editor.post_call(Server.tasks.add_step(town.permit.id, phone_step(saved.id))),
        () => town.editor.post_call(Server.opening_hours.delete(Seen.of(saved))),
      )
      expect [used.status(), deleted.status()].sorted() == [200, 400]
    })
  })
}

// ## Through the page

fn type_period(tab: BrowserTab, number: Int, start: Str, end: Str) {
  tab.type("Day of period {number}", "Monday")
  tab.type("Start of period {number}", start)
  tab.type("End of period {number}", end)
}

test "an editor adds a timetable, is told of each mistake, and deletes it" with test_tabs {
  play(() => {
    tab = new_town().editor.open_tab("/services")
    tab.click("Timetables of Parking")
    expect tab.is_visible("Opening hours are in the UTC time zone.")
    tab.click("Add timetable")
    tab.type("Name", "Counter")
    tab.click("Save timetable")
    expect tab.is_visible("Add at least one opening period.")

    tab.click("Add a period")
    for (start, end) in [("09:00", "09:00"), ("17:00", "09:00")] {
      type_period(tab, 1, start, end)
      tab.click("Save timetable")
      expect tab.has_text(css("dialog"), "A period has to end after it starts.")
    }

    type_period(tab, 1, "09:00", "13:00")
    tab.click("Add a period")
    expect tab.value("Day of period 2") == "tuesday" and tab.value("End of period 2") == "13:00"
    type_period(tab, 2, "12:00", "17:00")
    tab.click("Save timetable")
    expect tab.is_visible("Periods on the same day can't overlap.")

    type_period(tab, 1, "09:00", "12:00")
    type_period(tab, 2, "12:00", "00:00")
    tab.click("Save timetable")
    expect tab.texts(css(".timetable :is(h2, .week > *, p)"))
      == ["Counter", "Monday: 9 am to noon, noon to midnight", "Used by 0 options."]

    tab.click("Delete Counter")
    tab.click("Delete timetable")
    expect tab.count(css(".timetable")) == 0
  })
}

test "an editor gives a timetable to a channel, and then can't delete it" with test_tabs {
  play(() => {
    town = new_town()
    _ = add_timetable(town.editor, town.parking, helpline())
    tab = town.editor.open_tab("/services/{town.parking}/timetables")
    tab.click("All phone (2): give them Helpline")
    expect tab.is_visible("Gave “Helpline” to 2 options.") and tab.is_visible("Used by 2 options.")
    expect tab.texts(css("fieldset button"))
      == ["All online (3)", "All phone (0)", "All counter (2)"]
    tab.click("Delete Helpline")
    tab.click("Delete timetable")
    expect tab.has_text(css("body"), "can't be deleted while “Renew a permit” uses it.")
  })
}

test "a closed date stays when a second editor then saves a new period" with test_tabs {
  play(() => {
    town = new_town()
    _ = add_timetable(town.editor, town.parking, helpline())
    address: Text = "/services/{town.parking}/timetables"
    (first, second) = (town.editor.open_tab(address), invited("fay", :editor).0.open_tab(address))
    for tab in [first, second] { tab.click("Edit Helpline") }
    second.click("Add a period")

    // The second screen may or may not have heard of the change.
    second.set_network(each(:ok, :offline), optional: true)
    first.click("Add a closed date")
    first.type("Closed date 1", "2027-03-08")
    first.click("Save timetable")
    wait(2s)
    second.click("Save timetable")
    second.set_network(:ok)
    wait(20s)
    expect saved_timetables(town.editor)[0].timetable.closed_dates.map(it => it.date) == [march(8)]

    second.click("Save timetable")
    expect second.texts(css(".week > *"))
      == ["Monday to Saturday: 8 am to 6 pm", "Closed on Monday, March 8"]
  })
}

test "an editor chooses an option's timetable, sees it close, and takes it off" with test_tabs {
  play(() => {
    town = working_town()
    saved = add_timetable(town.editor, town.parking, weekdays("Helpline", ["08:00-09:05"]))
    _ = add_timetable(town.editor, town.editor.send(Server.services.add("Housing")), helpline())
    tab = town.editor.open_tab("/editor/{town.permit.id}")
    tab.click("Edit Pay")
    expect tab.texts(css(".offer-fields:last-of-type option")) == ["None: always open", "Helpline"]
    tab.type("Phone timetable", "Helpline")
    tab.click("Save step")
    expect town.permit.option("Pay", :phone)?.offer.timetable_id == saved.id
    expect town.permit.option("Pay", :phone)?.condition() == :working
    expect tab.is_visible("Opening hours are in the UTC time zone.")
    expect tab.texts(css(".option-hours:has(strong) > *"))
      == ["Open now", "Helpline", "Monday to Friday: 8 am to 9:05 am", "9 to 5"]

    wait(5m + 30s)
    expect tab.texts(css(".option-hours .status")) == ["Closed until Tuesday, March 2 at 8 am"]
    tab.click("Edit Pay")
    tab.type("Phone timetable", "None: always open")
    tab.click("Save step")
    expect town.permit.option("Pay", :phone)?.offer
      == Offer { contact: "555 0100", hours: "9 to 5" }
  })
}

test "a step's open dialog doesn't take away a timetable that's given meanwhile" with test_tabs {
  play(() => {
    town = working_town()
    saved = add_timetable(town.editor, town.parking, helpline())
    tab = town.editor.open_tab("/editor/{town.permit.id}")
    tab.click("Edit Pay")
    tab.type("Title", "Pay the fee")
    _ = town.editor.send(Server.opening_hours.give_to_all(Seen.of(saved), :phone))
    wait(2s)
    while tab.is_visible("Save step") { tab.click("Save step") }
    expect town.permit.option("Pay the fee", :phone)?.offer.timetable_id == saved.id
  })
}

test "the desk shows an option's hours, and staff can report on it while it's closed"
    with test_tabs {
  play(() => {
    town = working_town()
    saved = add_timetable(town.editor, town.parking, weekdays("Helpline", ["08:00-09:05"]))
    town.permit.set_offer("Pay", :phone, Offer {
      contact: "555 0100",
      hours: "Busy at 9",
      timetable_id: saved.id,
    })

    tab = town.ann.open_tab("/desk")
    expect tab.is_visible("Opening hours are in the UTC time zone.")
    expect tab.texts(css(".option-hours:has(strong) > *"))
      == ["Open now", "Helpline", "Monday to Friday: 8 am to 9:05 am", "Busy at 9"]
    expect tab.texts(css(".for-phone .option-hours"))[0] == "No timetable, so always open 9 to 5"

    // Its closing doesn't deselect it, and isn't an outage.
    tab.click("Renew a permit: Pay by phone")
    wait(5m + 30s)
    expect tab.texts(css(".option-hours .status")) == ["Closed until Tuesday, March 2 at 8 am"]
    expect tab.is_visible("1 option selected") and tab.is_visible("No outages")
    tab.click("Report outage")
    tab.click("Send report")
    expect town.permit.option("Pay", :phone)?.condition() == :broken
    tab.click("Renew a permit: Pay by phone")
    tab.click("Report working")
    expect town.permit.option("Pay", :phone)?.condition() == :working
  })
}
