import test_tabs { css, open_tab }
import server/saved_state
import server/scenarios { kill, start, wait }
import server/store
import ../share/catalog { Offer, Step, StepDetails, TaskDetails }
import ../share/channels { Channel }
import ../share/findings { Finding }
import ../share/option_id { OptionId, OptionKey }
import ../share/timetables { weekdays }
import ./helpers/accounts { id_of, signed_in }
import ./helpers/editing { add_timetable, step }
import ./helpers/running { set_clock }
import ./helpers/test_task { TestTask, directions }
import ./helpers/town { broken }
import ./history
import ./main
import ./sample_tasks
import ./services
import ./state { SavedReport, Service, Task }

// These are as the first release saved them.
data FirstReport { finding: Finding, at: Moment, revision: Int }

type FirstState {
  services: store.Table<Text, Service> = store.Table(),
  tasks: store.Table<Text, Task> = store.Table(),
  reports: store.Table<OptionKey, FirstReport> = store.Table(),
}

FirstState is store.Tables

FirstState is saved_state.Stored {
  fn rules(_before: FirstState, _after: FirstState, edit _tx: saved_state.Tx) {}
}

const first_database = saved_state.Database<FirstState>.new()

// The step's counter was confirmed, and then taken off it.
fn first_release() {
  with saved_state.Store = first_database.open(saved_state.Options {}) {
    first_database.change(rules.no_caller(), (db, _) => {
      db.services.insert("parking", Service { name: "Parking" })
      db.tasks.insert("permit", Task {
        service_id: "parking",
        details: TaskDetails { title: "Renew a permit" },
        steps: [Step { id: "pay", details: step("Pay", [:online, :phone]) }],
        is_published: true,
      })

      spaced = StepDetails { title: "Ask", online: Offer { contact: "https://a.example/ask now" } }
      db.tasks.insert("appeal", Task {
        service_id: "parking",
        details: TaskDetails { title: "Appeal" },
        steps: [Step { id: "ask", details: spaced }],
        is_published: true,
      })

      confirmed = FirstReport { finding: :working, at: Moment.epoch(), revision: 1 }
      db.reports.insert(
        OptionId { task_id: "appeal", step_id: "ask", channel: :online }.key(),
        confirmed,
      )
      for channel in Channel.all {
        finding = if channel is :phone { broken } else { :working }
        report = FirstReport { finding, at: Moment.epoch(), revision: 3 }
        db.reports.insert(OptionId { task_id: "permit", step_id: "pay", channel }.key(), report)
      }
    })
  }
}

fn either_release() -> u8 {
  if Env.get("RELEASE") == "first" {
    first_release() catch e { panic("{e}") }
  }

  main.main()
}

test "an earlier release's reports count for the addresses that there were at the upgrade"
    with scenarios {
  scenarios.run(either_release, settings: ["RELEASE=first"] + main.test_settings(), () => {
    permit = TestTask("permit", signed_in("editor"))
    expect permit.route([]) == "online"
    expect permit.latest_report("Pay", :phone)?.finding == broken
    expect permit.option("Pay", :online)?.revision == 3

    // A later start doesn't take these for confirmed.
    permit.set_offer("Pay", :online, Offer { contact: "https://typo.example" })
    permit.set_offer("Pay", :counter, Offer { contact: "Town Hall" })
    kill()
    start(["RELEASE=current"])
    expect permit.route([]) == "no route"

    permit.set_offer("Pay", :online, Offer { contact: "https://town.example/apply" })
    expect permit.route([]) == "online"
    expect permit.latest_report("Pay", :online)?.at == Moment.epoch()
  })
}

test "an earlier release's report has no stamp, and can be replaced and brought back"
    with scenarios, test_tabs {
  scenarios.run(either_release, settings: ["RELEASE=first"] + main.test_settings(), () => {
    editor = signed_in("editor")
    editor.send(Server.services.set_staff("parking", id_of(editor, "editor"), true))
    tab = editor.open_tab("/desk")
    tab.click("Renew a permit: Pay by phone")
    tab.click("Report working")
    expect tab.count(css(".for-phone.is-working")) == 1
    tab.click("Undo")
    expect tab.count(css(".for-phone.is-broken")) == 1
  })
}

test "a saved address that would now be refused still opens, and its step can be edited"
    with scenarios, test_tabs {
  scenarios.run(either_release, settings: ["RELEASE=first"] + main.test_settings(), () => {
    tab = signed_in("editor").open_tab("/editor/appeal")
    tab.click("Edit Ask")
    tab.type("Online hours (optional)", "All day")
    tab.click("Save step")
    tab.click("See it as a visitor")
    expect tab.has_text(css(".way-in"), "All day")
    expect tab.attribute(css(".way-in a"), "href") == "https://a.example/ask%20now"
  })
}

// ## From before there were timetables

data UntimedOffer { contact: Text, hours: Text }

data UntimedDetails {
  title: Text,
  guidance: Text,
  online: UntimedOffer?,
  phone: UntimedOffer?,
  counter: UntimedOffer?,
}

data UntimedStep { id: Text, details: UntimedDetails }

data UntimedTask {
  service_id: Text,
  details: TaskDetails,
  steps: List<UntimedStep>,
  is_published: Bool,
}

type UntimedState {
  services: store.Table<Text, Service> = store.Table(),
  tasks: store.Table<Text, UntimedTask> = store.Table(),
  reports: store.Table<OptionKey, SavedReport> = store.Table(),
}

UntimedState is store.Tables

UntimedState is saved_state.Stored {
  fn rules(_before: UntimedState, _after: UntimedState, edit _tx: saved_state.Tx) {}
}

const untimed_database = saved_state.Database<UntimedState>.new()

fn untimed(details: StepDetails) -> UntimedDetails {
  UntimedDetails {
    title: details.title,
    guidance: details.guidance,
    online: details.online.map(it => UntimedOffer { contact: it.contact, hours: "" }),
    phone: details.phone.map(it => UntimedOffer {
      contact: it.contact,
      hours: "Weekdays, 8 am to 6 pm",
    }),
    counter: details.counter.map(it => UntimedOffer {
      contact: it.contact,
      hours: "Weekdays, 9 am to 4:30 pm",
    }),
  }
}

// A service's id is its name, and a task's is the first word of its title and its service's name.
fn save_untimed_sample(edit db: UntimedState) {
  for service in sample_tasks.services() {
    db.services.insert(service.name, Service { name: service.name })
    for task in service.tasks {
      id: Text = "{service.name}-{task.details.title.cut(' ').0}"
      var steps = List<UntimedStep>()
      for i, sample in task.steps {
        steps.push(UntimedStep { id: "{id}-{i}", details: untimed(sample.details) })
        for channel in Channel.all {
          contact = sample.details.offer(channel)?.contact else continue
          finding = if sample.outages.any(it => it.0 == channel) { broken } else { :working }
          report = SavedReport { finding, at: Moment.epoch(), revision: 1, contact }
          db.reports.insert(OptionId { task_id: id, step_id: "{id}-{i}", channel }.key(), report)
        }
      }

      db.tasks.insert(id, UntimedTask {
        service_id: service.name,
        details: task.details,
        steps,
        is_published: true,
      })
    }
  }
}

fn after_untimed_release() -> u8 {
  {
    with saved_state.Store = untimed_database.open(saved_state.Options {}) {
      untimed_database.change(rules.no_caller(), (db, _) => save_untimed_sample(edit db))
    }
  } catch e {
    panic("{e}")
  }

  main.main()
}

test "the sample as it was saved has the same routes, until it's given a timetable"
    with scenarios, test_tabs {
  scenarios.run(after_untimed_release, settings: main.test_settings(), () => {
    set_clock("06T21:00")
    ids = [
      "Parking-Renew", "Parking-Pay", "Records-Order", "Records-Change", "Housing-Apply",
      "Housing-Request",
    ]
    expect ids.map(id => directions(id)) == [
      "online now, online now, phone now, phone now",
      "phone now, phone now",
      "no route",
      "online now, online now",
      "counter now, counter now, counter now, phone now",
      "online now, online now",
    ]
    visitor = open_tab("/tasks/Parking-Pay")
    expect visitor.has_text(css("li:first-child .way-in"), "Weekdays, 8 am to 6 pm")

    editor = signed_in("editor")
    editor.send(Server.services.set_staff("Parking", id_of(editor, "editor"), true))
    _ = add_timetable(editor, "Parking", weekdays("Helpline", ["08:00-18:00"]))
    tab = editor.open_tab("/services/Parking/timetables")
    tab.click("All phone (5): give them Helpline")
    expect tab.is_visible("Gave “Helpline” to 5 options.")
    tab.visit("/desk")
    expect tab.count(css(".for-phone.is-working .closed")) == 5
    expect editor.send(Server.history.recent("Parking")).is_empty()
    wait(1s)
    expect visitor.texts(css(".way-in > strong")) == List.filled(2, "Do this at a counter now")
  })
}
