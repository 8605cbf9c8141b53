import calls { Edit, Seen }
import server/access_test { Customer }
import server/request_search
import server/scenarios { anonymous }
import server/two_worlds
import ../share/findings { SeenOption }
import ../share/timetables { weekdays }
import ./helpers/accounts { id_of, invited, signed_in }
import ./helpers/editing { add_draft, add_timetable, outline_of, publish, step }
import ./helpers/outsiders { try_to_edit }
import ./helpers/town { Town, new_town }
import ./main { play }
import ./opening_hours { ListedTimetable }
import ./overview
import ./people
import ./reports
import ./services
import ./tasks
import ./undo

// This finds each export by itself, and fails if someone can see or change what's another's, or use
// what's only for editors.
test "each route keeps users apart" with scenarios {
  set_time_limit(5m)
  access_test.run(play, set_up_users, [:shared("/_calls/reset/* /_calls/visitors/*")])
}

// The proofs are about calls that return, so this looks for a request that panics, or breaks one of
// the rules that are only guarded.
test "no request gets a 500" (seed: request_search.Seed) with scenarios {
  set_time_limit(10m)

  // The search can't get these to save anything, so sample.tests, people.tests and services.tests
  // do.
  out_of_reach = [
    "POST /_calls/sample/load",
    "POST /_calls/reset/set_password",
    "POST /_calls/people/withdraw",
  ]
  request_search.run(play, seed, set_up_and_edit, except: out_of_reach, requests: 300)
}

// This plays a scene twice, changing only a secret, and fails if any route then sends an outsider
// something different.
test "only an editor can tell what someone's email address is" with scenarios {
  set_time_limit(5m)
  two_worlds.run(play, worlds => {
    town = new_town()
    hours = add_timetable(town.editor, town.parking, weekdays("Helpline", ["08:00-18:00"]))
    (editor, bo) = (town.editor, town.hire("bo", town.parking))
    _ = worlds.secretly_either(
      owner: editor,
      outsiders: [bo, anonymous()],
      () => editor.post_call(Server.people.invite("Cy", "cy@example.com", :staff)),
      () => editor.post_call(Server.people.invite("Cy", "di@example.com", :staff)),
    )

    try_to_edit([bo, anonymous()], town.permit.outline(), hours)
    deletion = Server.services.delete(Seen.of(editor.send(Server.services.list())[0]))
    for outsider in [copy bo, anonymous()] { _ = outsider.post_call(deletion) }
    _ = bo.send(Server.reports.send([town.permit.seen("Pay", :online)], :working))
  })
}

test "neither a visitor nor another service's staff can tell what's in a draft" with scenarios {
  set_time_limit(5m)
  two_worlds.run(play, worlds => {
    town = new_town()
    hours = add_timetable(town.editor, town.parking, weekdays("Helpline", ["08:00-18:00"]))
    bo = town.hire("bo", town.editor.send(Server.services.add("Housing")))
    draft = add_draft(town.editor, town.parking, "Appeal", [step("Ask", [:online])])
    guess = outline_of(town.editor, draft)
    _ = worlds.secretly_either(
      owner: town.editor,
      outsiders: [bo, anonymous()],
      () => town.editor.post_call(Server.tasks.add_step(draft, step("Write", [:online]))),
      () => town.editor.post_call(Server.tasks.add_step(draft, step("Call", [:phone]))),
    )

    try_to_edit([bo, anonymous()], guess, hours)
  })
}

// Everyone knows this task's id and steps, since it was published.
test "no outsider can tell whether a withdrawn task was kept as a draft" with scenarios {
  set_time_limit(5m)
  two_worlds.run(play, worlds => {
    town = new_town()
    hours = add_timetable(town.editor, town.parking, weekdays("Helpline", ["08:00-18:00"]))
    bo = town.hire("bo", town.editor.send(Server.services.add("Housing")))
    (outline, pay) = (town.permit.outline(), town.permit.seen("Pay", :online))
    _ = worlds.secretly_either(
      owner: town.ann,
      outsiders: [bo, anonymous()],
      () => town.editor.post_call(Server.tasks.set_published(Seen.of(outline), false)),
      () => town.editor.post_call(Server.tasks.delete(Seen.of(outline))),
    )

    try_to_edit([bo, anonymous()], outline, hours)
    _ = bo.post_call(Server.reports.send([pay], :working))
  })
}

test "staff can't edit even their own service's tasks" with scenarios {
  play(() => {
    Town { editor, ann, permit, .. } = new_town()
    outline = permit.outline()
    first = outline.steps[0]
    change = Edit.of(first.details, step("Wait", [:counter]))
    expect ann.send(Server.tasks.update_step(permit.id, first.id, change)) fails e
      and e.kind is :forbidden
    for call in [
      Server.tasks.move_step(permit.id, first.id, outline.steps[2].id),
      Server.tasks.remove_step(permit.id, Seen.of(first)),
      Server.tasks.set_published(Seen.of(outline), false),
      Server.tasks.delete(Seen.of(outline)),
    ] {
      expect ann.send(call) fails e and e.kind is :forbidden
    }
  })
}

// This is called for each of two users, on one server.
fn set_up_users(name: Str) -> Customer {
  ((user, user_id), (signed_out, _), editor) =
    (invited(name), invited("old-{name}"), signed_in("editor"))
  expect signed_out.post("/_calls/sign_out", "").status() == 204
  (leaver, leaver_id) = invited("left-{name}", :editor)

  // Each user works for a service of their own.
  service_id = editor.send(Server.services.add("{name} service"))
  for id in [user_id, copy leaver_id] {
    editor.send(Server.services.set_staff(service_id, id, true))
  }

  _ = add_timetable(editor, service_id, weekdays("{name} hours", ["00:00-00:00"]))
  task_id = add_draft(editor, service_id, "{name} task", [
    step("{name} step", [:online, :phone]),
    step("{name} other step", [:counter]),
  ])
  steps = outline_of(editor, task_id).steps
  step_id = steps[0].id
  editor.send(Server.tasks.move_step(task_id, step_id, steps[1].id))
  contact = "https://town.example/apply"
  seen = SeenOption { task_id, step_id, channel: :online, contact, revision: 0 }
  user.send(Server.undo.report(user.send(Server.reports.send([seen], :working))))
  stamp = editor.send(Server.overview.one_task(task_id)).steps[0].options[0].stamp
  _ = user.send(Server.reports.send([SeenOption { ..seen, revision: 2, stamp }], :working))

  Customer {
    people: [user],
    staff: [copy editor],
    staff_only: [
      "/_calls/overview/* /_calls/people/* /_calls/sample/*",
      "/_calls/services/* /_calls/tasks/* /_calls/opening_hours/*",
    ],
    refused: [(signed_out, "/_calls/account/my_name")],
    leavers: [(leaver, editor.new_call(Server.people.set_disabled(leaver_id, true)))],
  }
}

// The search varies these calls, which it couldn't make up by itself.
fn set_up_and_edit(name: Str) -> Customer {
  (customer, editor) = (set_up_users(name), signed_in("editor"))
  editor.send(Server.people.set_role(id_of(editor, "old-{name}"), :editor))

  service_id = editor.send(Server.services.add("{name} spare service"))
  task_id = add_draft(editor, service_id, "{name} spare task", [
    step("Ask", [:online]),
    step("Pay", [:online]),
  ])
  [ask, pay] = outline_of(editor, task_id).steps else panic("it has two steps")
  editor.send(Server.tasks.remove_step(task_id, Seen.of(pay)))
  _ = editor.send(Server.tasks.update_step(task_id, ask.id, Edit.of(ask.details, step("Ask", [
    :phone,
  ]))))
  hours = add_timetable(editor, service_id, weekdays("Counter", ["09:00-12:00"]))
  change = Edit.of(hours.timetable, weekdays("Counter", ["09:00-16:30"]))
  timetable = editor.send(Server.opening_hours.update(service_id, hours.id, change))
  changed = Seen.of(ListedTimetable { ..hours, timetable })
  _ = editor.send(Server.opening_hours.give_to_all(changed, :phone))
  publish(editor, task_id)
  editor.send(Server.tasks.delete(Seen.of(outline_of(editor, task_id))))
  editor.send(Server.opening_hours.delete(changed))
  _ = editor.send(
    Server.services.rename(service_id, Edit.of("{name} spare service", "{name} spare"))
  )
  spare = editor.send(Server.services.list()).first_where(it => it.id == service_id)
    else panic("it was just added")
  editor.send(Server.services.delete(Seen.of(spare)))
  customer
}
