import calls { Edit, Seen }
import test_tabs { css, open_tab }
import server/scenarios { anonymous, becomes_true, wait }
import ../share/catalog { Offer, StepDetails }
import ../share/findings { Outage }
import ./helpers/editing { step }
import ./helpers/sample_town { load_sample, sample_at_ten }
import ./helpers/town { broken, new_town, working_town }
import ./main { play }
import ./people
import ./tasks

with scenarios

test "a route goes round outages and channels that are ruled out, until nothing is left" {
  play(() => {
    town = working_town()
    expect town.permit.route([]) == "online online online"
    expect town.permit.route([:online]) == "phone phone counter"
    town.permit.report("Pay", :online, broken)
    expect town.permit.route([]) == "phone phone online"
    expect town.permit.route([:phone]) == "no route"
    town.permit.report("Pay", :online, :working)
    expect town.permit.route([:phone, :phone]) == "online online online"
    expect town.permit.route(Channel.all) == "no route"
  })
}

test "an option isn't suggested until staff have confirmed it" {
  play(() => {
    town = new_town()
    town.permit.report("Apply", :counter, :working)
    town.permit.report("Pay", :phone, :working)
    expect town.permit.route([]) == "no route"
    town.permit.report("Collect", :counter, :working)
    expect town.permit.route([]) == "counter phone counter"
  })
}

test "an option that's taken off a step isn't suggested, and comes back as it was reported" {
  play(() => {
    town = working_town()
    town.permit.report("Pay", :online, broken)
    pay = town.permit.step("Pay")
    moved = step("Pay", [:counter])
    _ = town.editor.send(
      Server.tasks.update_step(town.permit.id, pay.id, Edit.of(pay.details, moved))
    )
    expect town.permit.route([]) == "no route"
    _ = town.editor.send(
      Server.tasks.update_step(town.permit.id, pay.id, Edit.of(moved, pay.details))
    )
    expect town.permit.route([]) == "phone phone online"
  })
}

test "an option keeps its outage when its address is edited, even by one of the staff" {
  play(() => {
    town = working_town()
    town.permit.report("Pay", :online, broken)
    town.editor.send(Server.people.set_role(town.ann_id, :editor))
    (pay, report) = (town.permit.step("Pay"), town.permit.latest_report("Pay", :online))
    moved = StepDetails { ..pay.details, online: Offer { contact: "https://pay.example" } }
    _ = town.ann.send(Server.tasks.update_step(town.permit.id, pay.id, Edit.of(pay.details, moved)))
    expect town.permit.latest_report("Pay", :online) == report
  })
}

test "an outage stays with its step when the steps are moved or removed" {
  play(() => {
    town = working_town()
    town.permit.report("Pay", :online, broken)
    [apply, pay, _] = town.permit.outline().steps else panic("it has three steps")
    town.editor.send(Server.tasks.move_step(town.permit.id, pay.id, none))
    expect town.permit.route([]) == "online online phone"
    town.editor.send(Server.tasks.remove_step(town.permit.id, Seen.of(apply)))
    expect town.permit.route([]) == "online phone"
  })
}

test "visitors can't see a draft" {
  play(() => {
    town = new_town()
    town.permit.publish(false)
    expect anonymous().send(Server.visitors.all_routes([])).is_empty()
    expect town.permit.route([]) fails e and e.kind is :not_found
  })
}

test "a stranger can't rule out more channels than there are" {
  play(() => {
    reply = anonymous()
      .post("/_calls/visitors/all_routes", `{"ruled_out":["phone","phone","phone","phone"]}`)
    expect reply.contains("Name each channel only once.")
  })
}

// ## A task's screen

test "the directions and the map follow an outage as it's reported" with test_tabs {
  play(() => {
    town = working_town()
    tab = open_tab("/tasks/{town.permit.id}")
    expect tab.texts(css(".verdict > *")) == ["Do it all online", "3 steps, no switches"]

    town.permit.report("Pay", :online, broken)
    expect becomes_true(5s, () => tab.is_visible("Start by phone and finish online"))
    expect tab.is_visible("3 steps, 1 switch") and tab.is_visible("Out of order.")
    expect tab.texts(css("h3")) == ["1. Apply", "2. Pay", "3. Collect"]
    expect tab.texts(css(".way-in .contact"))
      == ["555 0100", "555 0100", "https://town.example/apply"]
    expect tab.attribute(css("li:nth-child(1) .way-in a"), "href") == "tel:5550100"

    expect tab.count(css(".taken.via-phone")) == 2 and tab.count(css(".taken")) == 3
    expect tab.count(css("li:nth-child(2) .via-online .is-broken")) == 1
    expect tab.texts(css("li:nth-child(3) .switch")) == ["Switch, and continue online"]
    expect tab.attribute(css(".bend path"), "d") == "M 3 0 C 3 1.4 1 0.6 1 2"
  })
}

test "each step's directions have its own number, address and hours" with test_tabs {
  play(() => {
    town = new_town()
    steps = [1, 2].map(n => StepDetails {
      title: "Step {n}",
      phone: Offer { contact: "555 010{n}", hours: "Until {n}" },
      counter: Offer { contact: "{n} High Street", hours: "From {n}" },
    })

    tab = open_tab("/tasks/{town.add_task("Appeal", steps).id}")
    expect tab.texts(css(".way-in .contact")) == ["555 0101", "555 0102"]
    expect tab.has_text(css("li:nth-child(2) .way-in"), "Until 2")
    expect tab.texts(css(".other-option"))
      == ["Counter Working 1 High Street From 1", "Counter Working 2 High Street From 2"]
    tab.click("I can't use the phone")
    expect tab.texts(css(".contact")) == ["1 High Street", "2 High Street"]
  })
}

test "an option that's broken or not confirmed has no number or link to try" with test_tabs {
  play(() => {
    town = new_town()
    town.permit.report("Apply", :online, broken)
    town.permit.report("Apply", :counter, :working)
    tab = open_tab("/tasks/{town.permit.id}")
    expect tab.texts(css(".contact")) == ["Town Hall"]

    // What's ruled out isn't blamed, or offered back, when there would be no route anyway.
    tab.click("I can't get to a counter")
    expect tab.texts(css(".verdict > *"))
      == ["You can't finish this right now", "There's no working way to do “Pay” and “Collect”."]
  })
}

test "a visitor who rules out too much is told which step is in the way" with test_tabs {
  play(() => {
    tab = open_tab("/tasks/{working_town().permit.id}")
    tab.click("I can't go online")
    tab.reload()
    expect tab.is_visible("Start by phone and finish at a counter")
    expect tab.texts(css("li:first-child .other-option"))
      == ["Online You ruled this out", "Counter Working Town Hall"]
    expect tab.count(css(".via-online .ruled-out")) == 3 and tab.count(css(".ruled-out")) == 3

    tab.click("I can't use the phone")
    expect tab.is_visible("You've ruled out every working way to do “Pay”.")
    expect tab.count(css(".way-in, .taken")) == 0

    tab.click("I can't get to a counter")
    expect tab.texts(css(".verdict button")) == ["Allow steps online"]
    tab.click("Allow steps online")
    expect tab.is_visible("Do it all online") and not tab.is_checked("I can't go online")
  })
}

test "a channel that's ruled out isn't suggested while the server is out of reach" with test_tabs {
  play(() => {
    tab = open_tab("/tasks/{working_town().permit.id}")
    tab.set_network(:offline)
    tab.click("I can't go online")
    expect not tab.is_visible("Do it all online") and tab.count(css(".way-in")) == 0
    tab.set_network(:ok)
    expect becomes_true(30s, () => tab.is_visible("Start by phone and finish at a counter"))
  })
}

test "a task with no route says why, and stops quoting an estimate that has passed" with test_tabs {
  play(() => {
    town = working_town()
    town.permit.report("Pay", :online, :broken(Outage { back_by: Clock.now() + 10m }))
    town.permit.report("Pay", :phone, broken)
    tab = open_tab("/tasks/{town.permit.id}")
    expect tab.is_visible("There's no working way to do “Pay”.")
    expect tab.has_text(css(".estimate"), "Expected back Mar 1, 2027, 9:10")
    wait(11m)
    expect tab.texts(css(".estimate")) == ["Taking longer than expected"]
    expect tab.is_visible("You can't finish this right now")
  })
}

// ## The first screen

test "each task's card has its route for this visitor" with test_tabs {
  play(() => {
    tab = open_tab("/")
    expect tab.is_visible("No tasks have been published yet. Please check back soon.")
    _ = load_sample()
    wait(5s)
    expect tab.is_visible("You can finish 5 of 6 tasks today")
    tab.click("I can't get to a counter")
    expect tab.is_visible("You can finish 4 of 6 tasks today")
    cards = List.filled_by(
      6,
      i => tab.texts(css("li:nth-child({i + 1}) :is(h3, .preview > span, small)")).join(" / "),
    )
    expect cards == [
      "Apply for help with rent / Needs a way that you've ruled out",
      "Change your address / Online / 2 steps, no switches",
      "Order a birth certificate / Stuck at “Prove who you are”",
      "Pay a parking ticket / Phone / 2 steps, no switches",
      "Renew a parking permit / Online / Phone / 4 steps, 1 switch",
      "Request a repair / Online / 2 steps, no switches",
    ]

    // The badge is the same for everyone, so the first card doesn't get this one.
    expect tab.texts(css(".task-card .badge")).map(it => it == "No working route")
      == [false, false, true, false, false, false]
  })
}

test "a visitor searches, and what they've ruled out follows them there and back" with test_tabs {
  play(() => {
    _ = load_sample()
    tab = open_tab("/")
    tab.click("I can't use the phone")
    tab.type("Search tasks", "passport")
    expect tab.is_visible("No task matches “passport”. Try fewer words.")
    tab.type("Search tasks", "TICKET parking")
    expect tab.texts(css("h3")) == ["Pay a parking ticket"]
    tab.click("Pay a parking ticket")
    expect tab.is_visible("Do it all at a counter")
    tab.click("All tasks")
    expect tab.is_checked("I can't use the phone")
  })
}

test "no card keeps a route that was worked out before a channel was ruled out" with test_tabs {
  play(() => {
    _ = working_town()
    tab = open_tab("/")
    tab.set_network(:offline)
    tab.click("I can't go online")
    expect tab.texts(css(".preview")) == ["Finding your route…"]
    expect tab.texts(css(".finder h2")) == ["Finding your routes…"]
  })
}

test "a visitor who rules out every channel is offered each that would give a route"
    with test_tabs {
  play(() => {
    _ = sample_at_ten()
    tab = open_tab("/")
    for box in ["I can't go online", "I can't use the phone", "I can't get to a counter"] {
      tab.click(box)
    }

    expect tab.is_visible("You can finish 0 of 6 tasks today")
    needs = "Needs a way that you've ruled out"
    expect tab.texts(css(".preview"))
      == [needs, needs, "Stuck at “Prove who you are”", needs, needs, needs]

    tab.click("Request a repair")
    expect tab.texts(css(".verdict button"))
      == ["Allow steps online", "Allow steps by phone", "Allow steps at a counter"]
    tab.back()
    tab.click("Apply for help with rent")
    expect tab.texts(css(".verdict :is(p, button)")) == [
      "You've ruled out every working way to do “Check that you qualify”, “Fill in the application”, “Show proof of income”, and “Book an interview”.",
    ]
  })
}
