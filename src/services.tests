import test_tabs { css }
import server/scenarios { wait }
import ./helpers/accounts { id_of, invited, signed_in }
import ./helpers/sample_town { load_sample }
import ./main { play }
import ./people

with scenarios

test "an editor adds services, which are listed by name and can't share one" with test_tabs {
  play(() => {
    tab = signed_in("editor").open_tab("/services")
    for name in ["Parking", "housing", " PARKING"] {
      tab.type("New service", name)
      tab.click("Add service")
    }

    expect tab.is_visible("There's already a service with that name.")
    expect tab.texts(css("main h2")) == ["housing", "Parking"]
  })
}

test "an editor chooses a service's staff, renames it and deletes it" with test_tabs {
  play(() => {
    (editor, (_, ann_id)) = (signed_in("editor"), invited("ann"))
    _ = editor.send(Server.services.add("Parking"))
    tab = editor.open_tab("/services")
    expect tab.is_visible("Nobody can report for this service.")
    tab.type("Staff of Parking", "an")
    tab.click("ann (ann@example.com)")
    expect editor.send(Server.services.list())[0].staff_ids == [ann_id]
    expect not tab.is_visible("Nobody can report for this service.")
    tab.click(css(".chip-remove"))
    expect editor.send(Server.services.list())[0].staff_ids.is_empty()

    tab.click("Rename Parking")
    tab.type("Name", "Roads")
    tab.click("Save")
    tab.click("Delete Roads")
    tab.click("Delete")
    expect editor.send(Server.services.list()).is_empty()
  })
}

test "someone whose invitation is withdrawn leaves the staff, and can't be put back" {
  play(() => {
    editor = signed_in("editor")
    editor.send(Server.people.invite("ann", "ann@example.com", :staff))
    (parking, ann_id) = (editor.send(Server.services.add("Parking")), id_of(editor, "ann"))
    adding = Server.services.set_staff(parking, ann_id, true)
    editor.send(adding)
    editor.send(Server.people.withdraw(ann_id))
    expect editor.send(adding) fails e and e.message == "That person has no account here."
    expect editor.send(Server.services.list())[0].staff_ids.is_empty()
  })
}

test "staff can't add a service, or put themselves on one" {
  play(() => {
    (ann, ann_id) = invited("ann")
    parking = signed_in("editor").send(Server.services.add("Parking"))
    expect ann.send(Server.services.add("Roads")) fails e and e.kind is :forbidden
    expect ann.send(Server.services.set_staff(parking, ann_id, true)) fails e
      and e.kind is :forbidden
  })
}

test "each service lists its own tasks, and how they stand" with test_tabs {
  play(() => {
    tab = load_sample().open_tab("/services")
    expect tab.texts(css("article:last-child :is(h2, li a, li .badge)")).join(" / ")
      == "Records / Order a birth certificate / No working route / Change your address / No outages"
  })
}

test "someone who is disabled while they're being added doesn't join the staff" with test_tabs {
  play(() => {
    (editor, (_, ann_id)) = (signed_in("editor"), invited("ann"))
    _ = editor.send(Server.services.add("Parking"))
    tab = editor.open_tab("/services")
    tab.type("Staff of Parking", "an")
    tab.set_network(:late_request(3s))
    tab.click("ann (ann@example.com)")
    editor.send(Server.people.set_disabled(ann_id, true))
    wait(10s)
    expect editor.send(Server.services.list())[0].staff_ids.is_empty()
    expect tab.has_text(css("body"), "That person's account is disabled.")
  })
}
