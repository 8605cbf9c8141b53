// Ann begins an outage report, and other things happen before she sends it. Whatever they are, her
// note has to reach the options that she chose, and no others, without being typed again.
import calls { Edit }
import test_tabs { css }
import server/scenarios { wait }
import ../share/catalog { Offer }
import ../share/findings { Finding, Outage }
import ./helpers/editing { add_draft, step }
import ./helpers/running { restart }
import ./helpers/town { Town, broken, pay_online, working_town }
import ./main { play }
import ./overview
import ./services
import ./tasks

// The desk lists services by name, so one of these comes before Parking, and one after.
type OtherService = housing | roads

type Interruption =
  | set_staff(OtherService, Bool)
  | rename_parking(is_first: Bool)
  | add_task
  | move_step
  | change_her_address(is_original: Bool)
  | set_published(Bool)
  | report_on_another_option
  | report_on_her_option(is_working: Bool)
  | restart

type Interruptions = List<Interruption> where it.size <= 6

// What became of the report that Ann sent just before.
type LastReport = answered | late | reply_lost

test "an outage report survives what happens while it's written" (
  before: Interruptions,
  last_report: LastReport,
  meanwhile: Interruptions,
) with scenarios, test_tabs {
  set_time_limit(5m)
  play(() => {
    town = working_town()
    others = OtherService.all.map(it => add_service(town, it.name))
    tab = town.ann.open_tab("/desk")
    for interruption in before { interruption.happen(town, others) }
    tab.click("All counter")
    tab.set_network(match last_report {
      :answered => :ok
      :late => :late_request(5s)
      :reply_lost => :lost_reply(3)
    })

    tab.click("Report working")
    if last_report is not :answered { tab.click("Clear") }
    tab.click(pay_online)
    tab.click("Report outage")
    tab.type(css("textarea"), "Cards are refused.")
    tab.set_network(:ok)
    wait(10s)
    var reported_at: Text? = none
    for interruption in meanwhile {
      interruption.happen(town, others)
      if interruption is :report_on_her_option(_) { reported_at = pay_address(town) }
    }

    is_moved = reported_at != pay_address(town)
    tab.click("Send report")

    // She has to be shown a newer report, and choose to replace it.
    hers = Finding.broken(Outage { note: "Cards are refused." })
    if meanwhile.last_where(it => it is :report_on_her_option(_))
        is some(:report_on_her_option(is_working)) {
      expect options_with(town, hers).is_empty()
      expect tab.texts(css("dialog .option-state .status")) == [
        if not is_working { "Not working" } else if is_moved { "Not confirmed" } else { "Working" },
      ]
      tab.click(css("dialog [type=checkbox]"))
      tab.click("Send report")
    }

    expect options_with(town, hers) == [pay_online]
  })
}

fn pay_address(town: Town) -> Text { town.permit.seen("Pay", :online).contact }

fn add_service(town: Town, name: Str) -> Text {
  id = town.editor.send(Server.services.add(name))
  _ = add_draft(town.editor, id, "Ask {name}", [step("Pay", [:online])])
  id
}

fn Interruption.happen(self, town: Town, others: [Text]) {
  Town { editor, parking, permit, .. } = town
  match self {
    :set_staff(service, is_staff) =>
      editor.send(Server.services.set_staff(others[Int(service)], town.ann_id, is_staff))
    :rename_parking(is_first) => {
      listed = editor.send(Server.services.list()).first_where(it => it.id == parking)
        else panic("Parking is never deleted")
      name = Edit.of(listed.name, if is_first { "Cars" } else { "Vehicles" })
      _ = editor.send(Server.services.rename(parking, name))
    }
    :add_task => _ = add_draft(editor, parking, "Appeal", [step("Pay", [:online])])
    :move_step => editor.send(Server.tasks.move_step(permit.id, permit.outline().steps[0].id, none))
    :change_her_address(is_original) => {
      contact = if is_original { "https://town.example/apply" } else { "https://pay.example" }
      town.permit.set_offer("Pay", :online, Offer { contact })
    }
    :set_published(is_published) => permit.publish(is_published)
    // These come from another of Ann's screens.
    :report_on_another_option => town.permit.report("Pay", :phone, broken)
    :report_on_her_option(is_working) =>
      town.permit.report("Pay", :online, if is_working { :working } else { broken })
    :restart => restart()
  }

  wait(10s)
}

fn options_with(town: Town, finding: Finding) -> List<Text> {
  var found = List<Text>()
  for shown in town.editor.send(Server.overview.all_tasks()) {
    for listed in shown.steps {
      for option in listed.options {
        if option.report?.finding == finding {
          found.push("{shown.title}: {listed.title} {option.channel.phrase}")
        }
      }
    }
  }

  found
}
