// What becomes of an option's report when its address or number is edited.
import test_tabs { css, open_tab }
import server/scenarios { wait }
import ../share/catalog { Offer }
import ./helpers/at_desk { report_outage, report_working, send_dialog }
import ./helpers/town { broken, pay_online, working_town }
import ./history
import ./main { play }

with scenarios, test_tabs

test "an option only counts as working at the address that was confirmed" {
  play(() => {
    town = working_town()
    town.permit.report("Pay", :phone, broken)
    town.permit.set_offer("Pay", :online, Offer { contact: "https://a.example" })
    town.permit.report("Pay", :online, :working)
    confirmed_at = town.permit.latest_report("Pay", :online)?.at
    wait(3h)

    town.permit.set_offer("Pay", :online, Offer { contact: "https://b.example" })
    expect town.permit.route([]) == "no route"
    visitor = open_tab("/tasks/{town.permit.id}")
    expect visitor.texts(css("li:nth-child(2) .other-option"))[0] == "Online Not confirmed"
    expect town.ann.open_tab("/desk").is_visible("1 not confirmed")
    overview = town.editor.open_tab("/editor")
    expect overview.texts(css(".blocked h3")) == ["Renew a permit"]
    expect overview.texts(css(".stats dd")) == ["1", "1", "1", "1"]

    for hours in ["", "Until noon"] {
      town.permit.set_offer("Pay", :online, Offer { contact: "https://a.example", hours })
      expect town.permit.route([]) == "online online online"
      expect town.permit.latest_report("Pay", :online)?.at == confirmed_at
    }
  })
}

test "staff can only confirm the address that they were shown, and an outage outlasts an edit" {
  play(() => {
    town = working_town()
    town.permit.set_offer("Pay", :online, Offer { contact: "https://a.example" })
    tab = town.ann.open_tab("/desk")
    tab.click("All online")
    town.permit.set_offer("Pay", :online, Offer { contact: "https://b.example" })
    wait(2s)
    tab.click("Report working")
    expect town.ann.send(Server.history.recent(town.parking)).size == 7
    expect tab.has_text(css("body"), "an editor has changed the address for “Pay” online")
    expect tab.texts(css(".for-online .contact"))[1] == "https://b.example"

    wait(1s)
    report_working(tab, pay_online)
    expect town.permit.route([]) == "online online online"

    report_outage(tab, [pay_online], note: "Out of order.")
    town.permit.set_offer("Pay", :online, Offer { contact: "https://c.example" })
    wait(2s)
    expect tab.texts(css(".is-broken :is(.contact, .status, .outage-note)"))
      == ["https://c.example", "Not working", "Out of order."]
  })
}

test "a new address doesn't deselect an outage's option, even after another refusal" {
  play(() => {
    town = working_town()
    tab = town.ann.open_tab("/desk")
    tab.click(pay_online)
    tab.click("Report outage")
    tab.type(css("textarea"), "Out of order.")
    town.permit.set_offer("Pay", :online, Offer { contact: "https://b.example" })
    send_dialog(tab, back_by: "2027-03-01T08:00")
    expect tab.is_visible("That time has already passed.")
    send_dialog(tab, back_by: "")
    expect town.permit.latest_report("Pay", :online)?.finding == broken
  })
}

test "an editor is warned before they change an address" {
  play(() => {
    town = working_town()
    tab = town.editor.open_tab("/editor/{town.permit.id}")
    tab.click("Edit Pay")
    tab.type("Web address", "https://typo.example")
    expect tab.has_text(css("dialog .warning"), "no route will use it until staff confirm it")
    tab.click("Save step")
    expect tab.texts(css(".option-list .is-unconfirmed"))
      == ["Online https://typo.example Not confirmed"]
  })
}
