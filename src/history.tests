import calls { Edit, Seen }
import test_tabs { css }
import server/scenarios { anonymous, wait }
import server/two_worlds
import ../share/findings { Outage }
import ../share/timetables { weekdays }
import ./helpers/editing { add_timetable, step }
import ./helpers/outsiders { try_to_edit }
import ./helpers/town { Town, broken, new_town, working_town }
import ./main { play }
import ./reports
import ./services
import ./tasks
import ./undo

with scenarios

test "staff see who reported what, newest first, even once a step has gone" with test_tabs {
  play(() => {
    town = new_town()
    town.permit.report("Apply", :phone, :working)
    wait(1h)
    bo = town.hire("bo", town.parking)
    _ = bo.send(Server.reports.send([town.permit.seen("Pay", :online)], broken))
    pay = town.permit.step("Pay")
    town.editor.send(Server.tasks.remove_step(town.permit.id, Seen.of(pay)))

    cells = town.ann.open_tab("/desk").texts(css("tbody td"))
    expect cells.chunks(5).map(row => row[..4].join(" / ")) == [
      "Renew a permit: Pay / Online / Not working Out of order. / bo",
      "Renew a permit: Apply / Phone / Working / ann",
    ]
    expect cells[4].starts_with("Mar 1, 2027, 10:00")
  })
}

test "staff still see who reported what once the service's last task has gone" with test_tabs {
  play(() => {
    town = new_town()
    town.permit.report("Pay", :online, broken)
    town.editor.send(Server.tasks.delete(Seen.of(town.permit.outline())))
    expect town.ann.open_tab("/desk").texts(css("tbody td:first-child")) == ["Renew a permit: Pay"]
  })
}

type TaskEdit = remove_step | rename_step | publish | delete
type TaskEdits = List<TaskEdit> where it.size <= 5

test "no edit of a task changes the history at the desk" (edits: TaskEdits) with test_tabs {
  set_time_limit(5m)
  play(() => {
    town = working_town()
    Town { editor, permit, .. } = town
    permit.publish(false)
    tab = town.ann.open_tab("/desk")
    history = tab.texts(css("tbody tr"))
    expect history.size == 7
    for task_edit in edits {
      outline = permit.outline()
      first = outline.steps.first() else break
      change = Edit.of(first.details, step("Renamed", [:phone]))

      // Some are refused, such as removing a published task's only step.
      _ = match task_edit {
        :remove_step => editor.post_call(Server.tasks.remove_step(permit.id, Seen.of(first)))
        :rename_step => editor.post_call(Server.tasks.update_step(permit.id, first.id, change))
        :publish => editor.post_call(Server.tasks.set_published(Seen.of(outline), true))
        :delete => editor.post_call(Server.tasks.delete(Seen.of(outline)))
      }

      wait(2s)
      expect tab.texts(css("tbody tr")) == history
      if task_edit is :delete { break }
    }
  })
}

test "the desk shows a service's latest 200 reports" {
  play(() => {
    town = new_town()
    for i in 0..201 {
      town.permit.report("Pay", :online, :broken(Outage { note: "{i}" }))
    }

    expect town.ann.send(Server.history.recent(town.parking)).map(it => it.finding)
      == List.filled_by(200, i => some(Finding.broken(Outage { note: "{200 - i}" })))
  })
}

test "no visitor, editor or other service's staff can tell who made a report" {
  set_time_limit(5m)

  // The sample can't be loaded once there's a report. try_to_edit has its refusals compared.
  two_worlds.run(play, except: ["POST /_calls/sample/load"], worlds => {
    town = new_town()
    housing = town.editor.send(Server.services.add("Housing"))
    hours = add_timetable(town.editor, housing, weekdays("Helpline", ["08:00-18:00"]))
    bo = town.hire("bo", town.parking)
    cy = town.hire("cy", housing)
    report = Server.reports.send([town.permit.seen("Pay", :online)], broken)
    reply = worlds.secretly_either(
      owner: town.ann,
      outsiders: [cy, town.editor, anonymous()],
      () => town.ann.post_call(report),
      () => bo.post_call(report),
    )
    expect cy.send(Server.history.recent(town.parking)) fails e and e.kind is :forbidden
    undoing = Server.undo.report(reply.text_at(""))
    for outsider in [copy cy, copy town.editor] {
      expect outsider.send(undoing) fails e and e.kind is :not_found
    }

    try_to_edit([cy, town.editor, anonymous()], town.permit.outline(), hours)
  })
}
