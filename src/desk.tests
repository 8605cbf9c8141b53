import calls { Edit, Seen }
import test_tabs { css, open_tab }
import server/scenarios { becomes_true, wait }
import ../share/findings { Outage }
import ./helpers/at_desk { report_working, send_dialog }
import ./helpers/editing { add_draft, service_id_of, step }
import ./helpers/sample_town { sample_at_ten, sample_desk, ticket_by_phone }
import ./helpers/town { broken, new_town, pay_online, working_town }
import ./main { play }
import ./services
import ./tasks

with scenarios, test_tabs

test "staff confirm new options, report a whole channel down, and bring one option back" {
  play(() => {
    town = new_town()
    tab = town.ann.open_tab("/desk")
    tab.click("7 not confirmed")
    tab.click("Report working")
    expect town.permit.route([]) == "online online online"

    tab.click("All online")
    tab.click("Report outage")
    send_dialog(tab, note: "The website is down.", back_by: "2027-03-01T08:00")
    expect tab.is_visible("That time has already passed.")
    send_dialog(tab, back_by: "2027-03-01T15:00")
    expect tab.count(css(".is-broken .outage-note", text: "The website is down.")) == 3
    expect town.permit.route([]) == "phone phone counter"

    tab.click(pay_online)
    expect tab.is_visible("1 option selected, with 1 outage")
    tab.click("Report outage")
    expect tab.value(css("textarea")) == "The website is down."
    expect tab.value(css("[name=back_by]")) == "2027-03-01T15:00"
    tab.click("Cancel")
    tab.click("Report working")
    expect town.permit.route([:phone]) == "counter online counter"
  })
}

test "an outage that's reported after an option was selected isn't overwritten unread" {
  play(() => {
    town = working_town()
    tab = town.hire("bo", town.parking).open_tab("/desk")
    tab.click("All online")
    tab.set_network(each(:ok, :offline))
    town.permit.report("Pay", :online, broken)
    wait(2s)
    tab.click("Report working")
    tab.set_network(:ok)
    wait(10s)
    expect tab.has_text(css("body"), "there's a newer report on “Pay” online")
    expect tab.is_visible("Out of order.") and not tab.is_checked(pay_online)
    expect town.permit.latest_report("Pay", :online)?.finding == broken

    wait(1s)
    report_working(tab, pay_online)
    tab.click(css(".outage input"))
    tab.click("Send report")
    expect town.permit.latest_report("Pay", :online)?.finding == :working
  })
}

test "if an option is removed while an outage is being written, the rest can still be sent" {
  play(() => {
    town = working_town()
    tab = town.ann.open_tab("/desk")
    tab.click("All online")
    tab.click("Report outage")
    tab.type(css("textarea"), "Out of order.")
    pay = town.permit.step("Pay")
    town.editor.send(Server.tasks.remove_step(town.permit.id, Seen.of(pay)))
    wait(2s)

    tab.click("Send report")
    expect tab.is_visible("An editor has removed one of those options, so nothing was saved.")
    expect tab.count(css(".affected li")) == 2
    tab.click("Send report")
    expect town.permit.latest_report("Collect", :online)?.finding == broken
  })
}

test "a report that's overtaken on its way to the server is refused" {
  play(() => {
    town = working_town()
    tab = town.hire("bo", town.parking).open_tab("/desk")
    tab.click(pay_online)
    tab.set_network(:late_request(1s))
    tab.click("Report working")
    town.permit.report("Pay", :online, broken)
    expect becomes_true(5s, () => tab.has_text(css("body"), "there's a newer report"))
    expect town.permit.latest_report("Pay", :online)?.finding == broken
  })
}

test "a report that's sent again doesn't undo an outage that came in between" {
  play(() => {
    town = working_town()
    tab = town.hire("bo", town.parking).open_tab("/desk")
    tab.click(pay_online)
    tab.set_network(each(:lost_reply(1), :repeat(5s)))
    tab.click("Report working")
    town.permit.report("Pay", :online, broken)
    wait(45s)
    expect town.permit.latest_report("Pay", :online)?.finding == broken
    expect tab.is_visible("0 options selected") and tab.is_visible("Out of order.")
  })
}

test "the desk has just the services that someone works for, with their drafts" {
  play(() => {
    town = new_town()
    housing = town.editor.send(Server.services.add("Housing"))
    _ = add_draft(town.editor, housing, "Ask for a repair", [step("Ask", [:phone])])
    expect town.editor.send(Server.desk.my_services()).is_empty()
    expect town.ann.send(Server.desk.my_services()).map(it => it.name) == ["Parking"]

    town.editor.send(Server.services.set_staff(housing, town.ann_id, true))
    tab = town.ann.open_tab("/desk")
    expect tab.texts(css(".task :is(h2, .badge)")) == ["Ask for a repair", "Draft"]
    tab.click("All phone")
    tab.click("Parking")
    expect tab.texts(css(".task h2")) == ["Renew a permit"] and tab.is_visible("0 options selected")
  })
}

test "an outage isn't swept up with unconfirmed options, or its note copied to others" {
  play(() => {
    town = new_town()
    town.permit.report("Apply", :online, broken)
    tab = town.ann.open_tab("/desk")
    tab.click("6 not confirmed")
    tab.click("Report working")
    expect town.permit.latest_report("Apply", :online)?.finding == broken

    tab.click("All online")
    tab.click("Report outage")
    expect tab.value(css("textarea")) == ""
  })
}

test "the desk stays with its service when its user joins another" {
  play(() => {
    town = working_town()
    other = town.editor.send(Server.services.add(each("Housing", "Roads")))
    tab = town.ann.open_tab("/desk")
    tab.click("All online")
    town.editor.send(Server.services.set_staff(other, town.ann_id, true))
    wait(2s)
    expect tab.texts(css("h1")) == ["Parking desk"] and tab.is_visible("3 options selected")
    tab.reload()
    expect tab.texts(css("h1")) == ["Parking desk"]
  })
}

test "a service's new name reaches an open search and its desk, whose selection stays" {
  play(() => {
    editor = sample_at_ten()
    (visitor, tab) = (open_tab("/"), sample_desk(editor, "Parking"))
    visitor.type("Search tasks", "roads")
    expect visitor.is_visible("No task matches “roads”. Try fewer words.")
    tab.click(ticket_by_phone)

    parking = service_id_of(editor, "Parking")
    _ = editor.send(Server.services.rename(parking, Edit.of("Parking", "Roads")))
    wait(2s)
    expect visitor.texts(css("h3")) == ["Pay a parking ticket", "Renew a parking permit"]
    expect tab.texts(css("h1")) == ["Roads desk"] and tab.is_checked(ticket_by_phone)
    tab.click("Report working")
    expect tab.is_visible("You reported 1 option as working.")
  })
}

test "someone who is taken off the open service is told, and isn't given another's options" {
  play(() => {
    town = working_town()
    roads = town.editor.send(Server.services.add("Roads"))
    _ = add_draft(town.editor, roads, "Report a pothole", [step("Ask", [:online])])
    town.editor.send(Server.services.set_staff(roads, town.ann_id, true))
    tab = town.ann.open_tab("/desk")
    town.editor.send(Server.services.set_staff(town.parking, town.ann_id, false))
    wait(2s)
    expect tab.count(css(".tile")) == 0
    expect tab.is_visible("You aren't on this service's staff. Choose one of your own.")
    tab.click("Roads")
    expect tab.texts(css("h1, .task h2")) == ["Roads desk", "Report a pothole"]
  })
}

test "the desk's address adds no step to Back, and its link leads to the first service" {
  play(() => {
    town = working_town()
    tab = town.ann.open_tab("/")
    for _ in 0..2 {
      tab.click("Desk")
      expect tab.address() == "/desk?service={town.parking}"
    }

    expect not tab.is_visible(css("[role=tab]"))
    tab.click("Tasks")
    tab.click("Desk")
    tab.back()
    expect tab.address() == "/"
  })
}

test "an outage that was overtaken can be sent, once the newer report is read in its dialog" {
  play(() => {
    town = working_town()
    tab = town.hire("bo", town.parking).open_tab("/desk")
    tab.click(pay_online)
    tab.click("Report outage")
    tab.type(css("textarea"), "Cards are refused.")
    town.permit.report("Pay", :online, broken)

    // Pressing again isn't enough to replace it.
    for _ in 0..2 {
      tab.click("Send report")
      wait(2s)
      expect town.permit.latest_report("Pay", :online)?.finding == broken
    }

    expect tab.texts(css("dialog .outage-note")) == ["Out of order."]
    tab.click(css("dialog [type=checkbox]"))
    tab.click("Send report")
    expect town.permit.latest_report("Pay", :online)?.finding
      == :broken(Outage { note: "Cards are refused." })
  })
}

test "a slow report doesn't close the dialog of the next one" {
  play(() => {
    town = working_town()
    tab = town.ann.open_tab("/desk")
    tab.click("All phone")
    tab.set_network(:late_request(5s))
    tab.click("Report working")
    tab.set_network(:ok)
    tab.click("All counter")
    tab.click("Report outage")
    tab.type(css("textarea"), "Out of order.")
    wait(10s)
    expect tab.count(css("dialog .affected li")) == 2
    tab.click("Send report")
    expect town.permit.latest_report("Collect", :counter)?.finding == broken
    expect tab.count(css("dialog .affected")) == 0
  })
}
