import calls { Edit, Seen }
import tasks as at_once
import server/scenarios { anonymous, wait }
import ../share/catalog { Offer }
import ../share/findings { Finding, Outage, SeenOption }
import ./desk
import ./helpers/accounts { id_of }
import ./helpers/editing { add_draft, step }
import ./helpers/running { restart }
import ./helpers/test_task { TestTask }
import ./helpers/town { Town, broken, new_town, working_town }
import ./history
import ./main { play }
import ./reports
import ./services
import ./tasks

with scenarios

// Ann reports on "Apply" and "Pay" online. Returns the report's id.
fn report_on_two(town: Town, finding: Finding) -> Text {
  options = [town.permit.seen("Apply", :online), town.permit.seen("Pay", :online)]
  town.ann.send(Server.reports.send(options, finding))
}

fn undos(reported: TestTask) -> List<Finding?> {
  all = reported.staff.send(Server.history.recent(reported.service_id))
  all.filter(it => it.is_undo).map(it => it.finding).reversed()
}

test "an undo puts back each option's own report and its time, even after a restart" {
  play(() => {
    town = working_town()
    outage = Finding.broken(Outage { note: "Cards are refused.", back_by: Clock.now() + 2h })
    town.permit.report("Pay", :online, outage)
    before = ["Apply", "Pay"].map(title => town.permit.latest_report(title, :online))
    wait(1h)
    id = report_on_two(town, each(broken, Finding.working))
    history = town.ann.send(Server.history.recent(town.parking))
    wait(2h)
    restart()

    town.ann.send(Server.undo.report(id))
    expect ["Apply", "Pay"].map(title => town.permit.latest_report(title, :online)) == before
    expect undos(town.permit) == [some(Finding.working), some(outage)]
    after = town.ann.send(Server.history.recent(town.parking))
    expect after[2..] == history
    expect after[..2].all(it => it.author == "ann" and it.at >= history[0].at + 2h)
  })
}

test "a screen from before an undo is refused, even if the option is back to not confirmed" {
  play(() => {
    town = new_town()
    town.ann.send(Server.undo.report(report_on_two(town, :working)))
    restart()
    expect town.permit.latest_report("Pay", :online) is none and undos(town.permit) == [none, none]
    late =
      Server.reports.send([town.permit.seen_with_revision("Pay", :online, each(0, 1))], :working)
    expect town.ann.send(late) fails e and e.code == "newer_report"
  })
}

test "only its sender can undo a report, and only once" {
  play(() => {
    town = working_town()
    bo = town.hire("bo", town.parking)
    town.editor.send(Server.services.set_staff(town.parking, id_of(town.editor, "editor"), true))
    call = Server.undo.report(report_on_two(town, broken))
    refusal = "That report has already been undone, or isn't one of yours."
    expect anonymous().send(call) fails e and e.kind is :signed_out
    for other in [bo, copy town.editor] { expect other.send(call) fails e and e.message == refusal }

    town.ann.send(call)
    expect town.ann.send(call) fails e and e.message == refusal
    expect town.permit.route([]) == "online online online" and undos(town.permit).size == 2
  })
}

table Obstacle          | reason: Str {
  newer_report          | "there's a newer report on “Pay” online"
  same_report_again     | "there's a newer report on “Pay” online"
  newer_report_undone   | "there's a newer report on “Pay” online"
  option_removed        | "removed one of those options"
  step_removed          | "removed one of those options"
  task_deleted          | "That task has been deleted"
  left_the_staff        | "You don't work for that service."
  left_a_withdrawn_task | "That task has been deleted, or you don't work for its service."
}

fn Obstacle.arise(self, town: Town) {
  Town { editor, ann, permit, .. } = town
  outline = permit.outline()
  pay = outline.steps[1]
  match self {
    :newer_report => town.permit.report("Pay", :online, :broken(Outage { note: "On fire." }))
    :same_report_again => town.permit.report("Pay", :online, broken)
    :newer_report_undone => {
      newer = ann.send(Server.reports.send([town.permit.seen("Pay", :online)], :working))
      ann.send(Server.undo.report(newer))
    }
    :option_removed => {
      change = Edit.of(pay.details, step("Pay", [:phone]))
      _ = editor.send(Server.tasks.update_step(permit.id, pay.id, change))
    }
    :step_removed => editor.send(Server.tasks.remove_step(permit.id, Seen.of(pay)))
    :task_deleted => editor.send(Server.tasks.delete(Seen.of(outline)))
    :left_the_staff | :left_a_withdrawn_task => {
      permit.publish(self is :left_the_staff)
      editor.send(Server.services.set_staff(town.parking, town.ann_id, false))
    }
  }
}

test "if one option can't be put back, nothing changes" {
  play(() => {
    town = working_town()
    bo = town.hire("bo", town.parking)
    id = report_on_two(town, broken)
    obstacle = each(Obstacle.all)
    obstacle.arise(town)
    (desk, history) = (Server.desk.my_services(), Server.history.recent(town.parking))
    before = (bo.send(desk), bo.send(history))
    expect town.ann.send(Server.undo.report(id)) fails e and e.message.contains(obstacle.reason)
    expect (bo.send(desk), bo.send(history)) == before
  })
}

test "an undo doesn't confirm an address that an editor has changed" {
  play(() => {
    town = working_town()
    typo = Offer { contact: "https://typo.example" }
    is_changed_first = each(true, false)
    if is_changed_first { town.permit.set_offer("Pay", :online, typo) }
    id = report_on_two(town, each(broken, Finding.working))
    if not is_changed_first { town.permit.set_offer("Pay", :online, typo) }

    town.ann.send(Server.undo.report(id))
    expect town.permit.latest_report("Pay", :online) is none
      and town.permit.route([]) == "phone phone online"
    expect undos(town.permit) == [some(Finding.working), none]
    town.permit.set_offer("Pay", :online, Offer { contact: "https://town.example/apply" })
    expect town.permit.route([]) == "online online online"
  })
}

test "an option that a report named twice is put back once" {
  play(() => {
    town = working_town()
    pay = town.permit.seen("Pay", :online)
    twice = Server.reports.send([pay, SeenOption { ..pay, contact: "Elsewhere" }], broken)
    town.ann.send(Server.undo.report(town.ann.send(twice)))
    expect town.permit.option("Pay", :online)?.revision == 3 and undos(town.permit).size == 1
  })
}

test "a report on two services is undone in both, or in neither" {
  play(() => {
    town = working_town()
    housing = town.editor.send(Server.services.add("Housing"))
    id = add_draft(town.editor, housing, "Ask for a repair", [step("Ask", [:online])])
    repair = TestTask(id, town.editor, staff: town.ann)
    repair.publish()
    town.editor.send(Server.services.set_staff(housing, town.ann_id, true))
    options = [town.permit.seen("Pay", :online), repair.seen("Ask", :online)]
    call = Server.undo.report(town.ann.send(Server.reports.send(options, broken)))

    town.editor.send(Server.services.set_staff(housing, town.ann_id, false))
    expect town.ann.send(call) fails e and e.kind is :forbidden
    expect town.permit.latest_report("Pay", :online)?.finding == broken
    town.editor.send(Server.services.set_staff(housing, town.ann_id, true))
    town.ann.send(call)
    expect undos(town.permit) == [some(Finding.working)] and undos(repair) == [none]
  })
}

test "a report goes with its service" {
  play(() => {
    town = working_town()
    call = Server.undo.report(report_on_two(town, broken))
    town.editor.send(Server.tasks.delete(Seen.of(town.permit.outline())))
    town.editor.send(Server.services.delete(Seen.of(town.editor.send(Server.services.list())[0])))
    expect town.ann.send(call) fails e and e.message.contains("isn't one of yours")
  })
}

test "of two undos and a colleague's report that are sent at once, exactly one succeeds" {
  play(() => {
    town = working_town()
    (bo, id) = (town.hire("bo", town.parking), report_on_two(town, broken))
    fire = Finding.broken(Outage { note: "On fire." })
    newer = Server.reports.send([town.permit.seen("Pay", :online)], fire)
    simulate(only: [], () => {
      statuses = at_once.map_index(3, i => {
        if i == 0 {
          bo.post_call(newer).status()
        } else {
          town.ann.post_call(Server.undo.report(id)).status()
        }
      })

      expect statuses is [200, 400, 400] | [400, 200, 404] | [400, 404, 200]
      findings = ["Apply", "Pay"].map(title => town.permit.latest_report(title, :online)?.finding)
      if statuses[0] == 200 {
        expect findings == [some(broken), some(fire)] and undos(town.permit).is_empty()
      } else {
        expect findings.all(it => it == :working) and undos(town.permit).size == 2
      }
    })
  })
}

test "an undo is saved once, even if the server crashes or its disk fails" {
  play(() => {
    town = working_town()
    same_call = town.ann.with_header("idempotency-key", "the-undo")
    call = Server.undo.report(report_on_two(town, broken))
    _ = simulate(() => same_call.post_call(call))
    same_call.send(call)
    expect town.permit.route([]) == "online online online" and undos(town.permit).size == 2
  })
}
