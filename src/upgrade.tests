import test_tabs { css }
import server/saved_state
import server/scenarios { anonymous, kill, start }
import server/store
import ../share/catalog { Offer, Step, StepDetails, TaskDetails }
import ../share/channels { Channel }
import ../share/findings { Finding }
import ./account { signed_in }
import ./main
import ./state { OptionKey, Service, Task, option_key }
import ./tasks { step }
import ./town { Town, broken }

// These are as the first release saved them.
data FirstReport { finding: Finding, at: Moment, revision: Int }

type FirstState {
  services: store.Table<Text, Service> = store.Table(),
  tasks: store.Table<Text, Task> = store.Table(),
  reports: store.Table<OptionKey, FirstReport> = store.Table(),
}

FirstState is store.Tables

FirstState is saved_state.Stored {
  fn rules(_before: FirstState, _after: FirstState, edit _tx: saved_state.Tx) {}
}

const first_database = saved_state.Database<FirstState>.new()

// The step's counter was confirmed, and then taken off it.
fn first_release() {
  with saved_state.Store = first_database.open(saved_state.Options {}) {
    first_database.change(rules.no_caller(), (db, _) => {
      db.services.insert("parking", Service { name: "Parking" })
      db.tasks.insert("permit", Task {
        service_id: "parking",
        details: TaskDetails { title: "Renew a permit" },
        steps: [Step { id: "pay", details: step("Pay", [:online, :phone]) }],
        is_published: true,
      })

      spaced = StepDetails { title: "Ask", online: Offer { contact: "https://a.example/ask now" } }
      db.tasks.insert("appeal", Task {
        service_id: "parking",
        details: TaskDetails { title: "Appeal" },
        steps: [Step { id: "ask", details: spaced }],
        is_published: true,
      })

      confirmed = FirstReport { finding: :working, at: Moment.epoch(), revision: 1 }
      db.reports.insert(option_key("appeal", "ask", :online), confirmed)
      for channel in Channel.all {
        finding = if channel is :phone { broken } else { :working }
        report = FirstReport { finding, at: Moment.epoch(), revision: 3 }
        db.reports.insert(option_key("permit", "pay", channel), report)
      }
    })
  }
}

fn either_release() -> u8 {
  if Env.get("RELEASE") == "first" {
    first_release() catch e { panic("{e}") }
  }

  main.main()
}

test "an earlier release's reports count for the addresses that there were at the upgrade"
    with scenarios {
  scenarios.run(either_release, settings: ["RELEASE=first"] + main.test_settings(), () => {
    editor = signed_in("editor")
    town = Town { editor, ann: anonymous(), ann_id: "", parking: "parking", permit: "permit" }
    expect town.route([]) == "online"
    expect town.latest_report("Pay", :phone)?.finding == broken
    expect town.option("Pay", :online)?.revision == 3

    // A later start doesn't take these for confirmed.
    town.set_offer("Pay", :online, Offer { contact: "https://typo.example" })
    town.set_offer("Pay", :counter, Offer { contact: "Town Hall" })
    kill()
    start(["RELEASE=current"])
    expect town.route([]) == "no route"

    town.set_offer("Pay", :online, Offer { contact: "https://town.example/apply" })
    expect town.route([]) == "online"
    expect town.latest_report("Pay", :online)?.at == Moment.epoch()
  })
}

test "a saved address that would now be refused still opens, and its step can be edited"
    with scenarios, test_tabs {
  scenarios.run(either_release, settings: ["RELEASE=first"] + main.test_settings(), () => {
    tab = signed_in("editor").open_tab("/editor/appeal")
    tab.click("Edit Ask")
    tab.type("Online hours (optional)", "All day")
    tab.click("Save step")
    tab.click("See it as a visitor")
    expect tab.has_text(css(".way-in"), "All day")
    expect tab.attribute(css(".way-in a"), "href") == "https://a.example/ask%20now"
  })
}
