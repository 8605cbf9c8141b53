// Routes that opening hours decide. Dates are in March 2027, when the 1st is a Monday.
import calls { Edit }
import test_tabs { css, open_tab }
import server/scenarios { start, wait }
import ../share/catalog { Offer, StepDetails }
import ../share/findings { Outage }
import ../share/timetables { closed_on, march, periods_on, weekdays }
import ./helpers/editing { add_timetable, service_id_of }
import ./helpers/running { set_clock }
import ./helpers/sample_town { sample_at_ten, sample_task }
import ./helpers/test_task { directions }
import ./helpers/town { Town, new_town }
import ./main { play }
import ./opening_hours
import ./overview
import ./tasks

with scenarios

// An option that's open on weekdays.
fn open_for(town: Town, spans: [Str]) -> Offer {
  saved = add_timetable(town.editor, town.parking, weekdays("Hours", spans))
  Offer { contact: "https://town.example", timetable_id: saved.id }
}

test "a step waits for the one before, even overnight" {
  play(() => {
    town = new_town()
    appeal = town.add_task("Appeal", [
      StepDetails { title: "Sign", counter: open_for(town, ["09:00-12:00"]) },
      StepDetails { title: "Call", phone: open_for(town, ["13:00-17:00"]) },
    ])
    set_clock("01T10:00")
    expect directions(appeal.id) == "counter now until noon, phone today from 1 pm until 5 pm"
    town.editor.send(Server.tasks.move_step(appeal.id, appeal.outline().steps[0].id, none))
    expect directions(appeal.id)
      == "phone today from 1 pm until 5 pm, counter Tuesday, March 2 from 9 am until noon"
  })
}

test "the day comes before switches, and switches before the time" {
  play(() => {
    town = new_town()
    (phone, counter) = (open_for(town, ["08:00-18:00"]), open_for(town, ["09:00-16:30"]))
    appeal = town.add_task("Appeal", [
      StepDetails { title: "Apply", online: Offer { contact: "https://town.example" }, counter },
      StepDetails { title: "Pay", phone, counter },
    ])
    set_clock("01T07:00")
    expect directions(appeal.id)
      == "counter today from 9 am until 4:30 pm, counter today from 9 am until 4:30 pm"
    set_clock("01T16:30")
    expect directions(appeal.id) == "online now, phone now until 6 pm"
    set_clock("01T18:00")
    tuesday = "counter Tuesday, March 2 from 9 am until 4:30 pm"
    expect directions(appeal.id) == "{tuesday}, {tuesday}"
    expect directions(appeal.id, [:counter])
      == "online now, phone Tuesday, March 2 from 8 am until 6 pm"
  })
}

test "trips come before the time, and the time before the channel, for one step or forty" {
  set_time_limit(2m)
  count = each(1, 40)
  play(() => {
    town = new_town()
    step = StepDetails {
      title: "Apply",
      online: open_for(town, ["14:00-16:00"]),
      phone: open_for(town, ["10:00-12:00", "13:00-16:00"]),
      counter: open_for(town, ["09:00-16:00"]),
    }

    appeal = town.add_task("Appeal", List.filled(count, step))
    for (time, expected) in [
      ("09:00", "phone today from 10 am until noon"),
      ("12:00", "phone today from 1 pm until 4 pm"),
      ("14:00", "online now until 4 pm"),
    ] {
      set_clock("01T{time}")
      expect directions(appeal.id) == List.filled(count, expected).join(", ")
    }
  })
}

test "a year of closed dates delays a route, and an outage's estimate never shortens it" {
  play(() => {
    town = new_town()
    dates = List.filled_by(364, i => march(1).plus_days(i) else panic("that's a date"))
    saved =
      add_timetable(town.editor, town.parking, closed_on(weekdays("Shut", ["08:00-18:00"]), dates))
    phone = Offer { contact: "555 0100", timetable_id: saved.id }
    appeal = town.add_task("Appeal", [
      StepDetails { title: "Pay", online: Offer { contact: "https://a.example" }, phone },
    ])
    appeal.report("Pay", :online, :broken(Outage { back_by: Clock.now() + 1h }))

    expect directions(appeal.id) == "phone Monday, February 28, 2028 from 8 am until 6 pm"
    expect directions(appeal.id, [:phone]) == "no route"
    expect town.editor.send(Server.overview.blocked()).all(it => it.task.id != appeal.id)
  })
}

test "two timetables may share a name, and a step ends with its period even if the next touches it" {
  play(() => {
    editor = sample_at_ten()
    parking = service_id_of(editor, "Parking")
    listed = Server.opening_hours.of_service(parking)
    helpline = editor.send(listed).timetables.first_where(it => it.timetable.name == "Helpline")
      else panic("the sample has one")
    change = Edit.of(helpline.timetable, weekdays("Counter", ["08:00-12:00", "12:00-18:00"]))
    _ = editor.send(Server.opening_hours.update(parking, helpline.id, change))
    expect editor.send(listed).timetables.map(it => it.timetable.name) == ["Counter", "Counter"]

    ticket = sample_task("Pay a parking ticket")
    set_clock("01T11:59")
    expect directions(ticket) == "phone now until noon, phone now until noon"
    set_clock("01T12:00")
    expect directions(ticket) == "phone now until 6 pm, phone now until 6 pm"
  })
}

// On March 14th, New York's clocks go from 2 am to 3 am. Until then, noon there is 17:00 UTC.
test "a route doesn't wait for a period that the clocks skip" {
  play(() => {
    town = new_town()
    start(["TIME_ZONE=America/New_York"])
    night = Timetable { name: "Night", periods: periods_on([:sunday], ["02:00-03:00"]) }
    timetable_id = add_timetable(town.editor, town.parking, night).id
    counter = open_for(town, ["09:00-16:30"])
    appeal = town.add_task("Appeal", [
      StepDetails { title: "Apply", online: Offer { contact: "https://town.example" }, counter },
      StepDetails { title: "Call", phone: Offer { contact: "555 0100", timetable_id }, counter },
    ])

    set_clock("06T17:00")
    expect directions(appeal.id) == "online now, phone Sunday, March 7 from 2 am until 3 am"
    set_clock("13T17:00")
    monday = "counter Monday, March 15 from 9 am until 4:30 pm"
    expect directions(appeal.id) == "{monday}, {monday}"
    expect directions(appeal.id, [:counter])
      == "online now, phone Sunday, March 21 from 2 am until 3 am"
  })
}

// ## What visitors see

test "each step has its time, each wait is marked, and a later day is set apart" with test_tabs {
  play(() => {
    town = new_town()
    appeal = town.add_task("Appeal", [
      StepDetails { title: "Sign", counter: open_for(town, ["09:00-12:00"]) },
      StepDetails { title: "Call", phone: open_for(town, ["13:00-17:00"]) },
    ])
    set_clock("01T10:00")
    (tab, list) = (open_tab("/tasks/{appeal.id}"), open_tab("/?search=appeal"))
    expect tab.texts(css(".has-route > *")) == [
      "Start at a counter and finish by phone",
      "You can finish it today from 1 pm.",
      "2 steps, 1 switch",
    ]
    expect tab.texts(css(".wait, .way-in > strong")) == [
      "Do this at a counter now until noon",
      "Wait until 1 pm today",
      "Do this by phone today from 1 pm until 5 pm",
    ]
    expect tab.texts(css(".closed")) == ["Closed now"]
    expect list.texts(css(".finder h2, .finish"))
      == ["You can finish 1 of 2 tasks today", "Last step today from 1 pm"]

    town.editor.send(Server.tasks.move_step(appeal.id, appeal.outline().steps[0].id, none))
    wait(1s)
    expect tab.texts(css(".later-route > *")) == [
      "You can't finish this today",
      "You can finish it on Tuesday, March 2 from 9 am.",
      "Start by phone and finish at a counter: 2 steps, 1 switch",
    ]
    expect tab.texts(css(".wait, .when")) == [
      "Wait until 1 pm today",
      "today from 1 pm until 5 pm",
      "Wait until Tuesday, March 2 at 9 am",
      "Tuesday, March 2 from 9 am until noon",
    ]
    expect list.texts(css(".finder h2, .finish"))
      == ["You can finish 0 of 2 tasks today", "Not today. Last step Tuesday, March 2 from 9 am"]
  })
}

test "any option's week can be read, and only a working one is called closed" with test_tabs {
  play(() => {
    town = new_town()
    timetable = closed_on(weekdays("Helpline", ["10:00-18:00"]), [march(1), march(26), march(2)])
    timetable_id = add_timetable(town.editor, town.parking, timetable).id
    offer = Offer { contact: "https://a.example", timetable_id }
    appeal = town.add_task("Appeal", [
      StepDetails { title: "Pay", online: offer, phone: offer, counter: offer },
    ])
    appeal.report("Pay", :online, :broken(Outage {}))
    set_clock("02T11:00")
    tab = open_tab("/tasks/{appeal.id}?without=counter")
    expect tab.texts(css(".other-option .status"))
      == ["Not working", "Closed until Wednesday, March 3 at 10 am"]
    for option in [".way-in", ".other-option:has(.via-online)", ".other-option:has(.via-counter)"] {
      tab.click(css("{option} summary"))
      expect tab.texts(css("{option} .week > *"))
        == ["Monday to Friday: 10 am to 6 pm", "Closed on Tuesday, March 2; Friday, March 26"]
    }
  })
}
