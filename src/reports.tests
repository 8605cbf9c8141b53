import calls { Edit }
import tasks as at_once
import server/scenarios { anonymous, wait }
import ../share/findings { Outage }
import ./helpers/editing { add_draft, step }
import ./helpers/running { restart }
import ./helpers/test_task { TestTask }
import ./helpers/town { broken, new_town, working_town }
import ./history
import ./main { play }
import ./services
import ./tasks

with scenarios

test "only a service's own staff can report on it" {
  play(() => {
    town = new_town()
    bo = town.hire("bo", town.editor.send(Server.services.add("Housing")))
    report = Server.reports.send([town.permit.seen("Pay", :online)], broken)
    expect anonymous().send(report) fails e and e.kind is :signed_out
    for outsider in [bo, copy town.editor] {
      expect outsider.send(report) fails e and e.message == "You don't work for that service."
    }

    _ = town.ann.send(report)
  })
}

test "someone who has left a service can't report on it" {
  play(() => {
    town = new_town()
    town.editor.send(Server.services.set_staff(town.parking, town.ann_id, false))
    report = Server.reports.send([town.permit.seen("Pay", :online)], :working)
    expect town.ann.send(report) fails e and e.kind is :forbidden
  })
}

test "a screen that showed one outage can't end a later one that reads the same" {
  play(() => {
    town = new_town()
    for finding in [broken, :working, broken] { town.permit.report("Pay", :online, finding) }

    late = Server.reports.send(
      [town.permit.seen_with_revision("Pay", :online, each(0, 1, 2, 4, Int.max_value()))],
      :working,
    )
    expect town.ann.send(late) fails e and e.code == "newer_report"
  })
}

test "of four people who report on the same option at once, exactly one succeeds" {
  play(() => {
    town = new_town()
    staff = ["bo", "cy", "di", "ed"].map(name => town.hire(name, town.parking))
    report = Server.reports.send([town.permit.seen("Pay", :online)], broken)
    simulate(only: [], () => {
      replies = at_once.map_index(staff.size, i => staff[i].post_call(report))
      expect replies.count(reply => reply.status() == 200) == 1
    })
  })
}

test "if an outage, its end and an edit are sent at once, the report that's accepted stands" {
  play(() => {
    town = working_town()
    (bo, seen) = (town.hire("bo", town.parking), town.permit.seen("Pay", :online))
    pay = town.permit.step("Pay")
    change = Edit.of(pay.details, step("Pay", [:online, :counter]))
    simulate(only: [], () => {
      statuses = at_once.map_index(3, i => match i {
        0 => town.ann.post_call(Server.reports.send([seen], broken)).status()
        1 => bo.post_call(Server.reports.send([seen], :working)).status()
        else =>
          town.editor.post_call(Server.tasks.update_step(town.permit.id, pay.id, change)).status()
      })

      expect statuses is [200, 400, 200] | [400, 200, 200]
      expect town.permit.option("Pay", :online) is some(option)
        and option.revision == 2
        and option.report?.finding == (if statuses[0] == 200 { broken } else { :working })
    })
  })
}

test "a report needs options that exist, and an estimate that's still to come" {
  play(() => {
    town = new_town()
    expect town.ann.send(Server.reports.send([], broken)) fails e
      and e.message == "Select at least one option."
    expect town.ann.send(Server.reports.send([town.permit.seen("Pay", :counter)], :working)) fails e
      and e.message.contains("removed one of those options")

    outage = Outage { back_by: Clock.now() + 1h }
    wait(2h)
    expect town.ann.send(
      Server.reports.send([town.permit.seen("Pay", :online)], :broken(outage))
    ) fails e and e.message == "That time has already passed."
  })
}

test "a report on several options saves nothing if one is out of date or another service's" {
  play(() => {
    town = working_town()
    housing = town.editor.send(Server.services.add("Housing"))
    repair = add_draft(town.editor, housing, "Ask for a repair", [step("Ask", [:online])])
    foreign = TestTask(repair, town.editor).seen("Ask", :online)
    for refused in [town.permit.seen_with_revision("Pay", :online, 0), foreign] {
      expect town.ann.send(
        Server.reports.send([town.permit.seen("Apply", :online), refused], broken)
      ) fails _
      expect town.permit.route([]) == "online online online"
    }
  })
}

test "an option that's named twice gets one report" {
  play(() => {
    town = new_town()
    pay = town.permit.seen("Pay", :online)
    skipping =
      Server.reports.send([pay, town.permit.seen_with_revision("Pay", :online, 1)], :working)
    expect town.ann.send(skipping) fails e and e.code == "newer_report"
    _ = town.ann.send(
      Server.reports.send([pay, pay, SeenOption { ..pay, contact: "Elsewhere" }], broken)
    )
    expect town.permit.option("Pay", :online)?.revision == 1
    expect town.ann.send(Server.history.recent(town.parking)).size == 1
  })
}

test "an outage outlasts its estimate and a restart" {
  play(() => {
    town = working_town()
    town.permit.report("Pay", :online, :broken(Outage { back_by: Clock.now() + 1h }))
    wait(2h)
    restart()
    expect town.permit.route([]) == "phone phone online"
  })
}

test "a report is saved once, even if the server crashes or its disk fails" {
  play(() => {
    town = working_town()
    same_call = town.ann.with_header("idempotency-key", "the-outage")
    report = Server.reports.send([town.permit.seen("Pay", :online)], broken)
    _ = simulate(() => same_call.post_call(report))
    _ = same_call.send(report)
    expect town.permit.option("Pay", :online)?.revision == 2
  })
}
