import test_tabs { css }
import server/scenarios { anonymous, checkpoint }
import ./desk
import ./helpers/accounts { id_of, invited, mailed_code, signed_in }
import ./helpers/town { new_town }
import ./main { play }
import ./reset

test "an editor invites another, demotes them, and disables them" with scenarios, test_tabs {
  play(() => {
    (office, since) = (signed_in("editor").open_tab("/people"), checkpoint())
    office.click("Invite someone")
    office.type("Their name", "ann")
    office.type("Their email", "ann@example.com")
    office.type("Their role", "Editor")
    office.click("Invite")
    anonymous().send(Server.reset.set_password(mailed_code("ann", since), "a-password"))

    ann = signed_in("ann")
    expect ann.send(Server.people.list()).size == 2
    office.click("Change ann@example.com")
    office.click("Make staff")
    expect ann.send(Server.people.list()) fails e and e.kind is :forbidden
    office.click("Change ann@example.com")
    office.click("Disable")
    expect ann.send(Server.people.list()) fails e and e.kind is :signed_out
  })
}

test "staff can't invite anyone, promote themselves or disable a colleague" with scenarios {
  play(() => {
    ((ann, ann_id), (_, bo_id)) = (invited("ann"), invited("bo"))
    call = each(
      Server.people.invite("cy", "cy@example.com", :staff),
      Server.people.set_role(ann_id, :editor),
      Server.people.set_disabled(bo_id, true),
    )
    expect ann.send(call) fails e and e.kind is :forbidden
  })
}

test "an editor can disable another, even the first, but not themselves" with scenarios {
  play(() => {
    ((ann, ann_id), first) = (invited("ann", :editor), signed_in("editor"))
    ann.send(Server.people.set_disabled(id_of(ann, "editor"), true))
    expect first.send(Server.people.list()) fails e and e.kind is :signed_out
    expect ann.send(Server.people.set_disabled(ann_id, true)) fails e and e.kind is :forbidden
  })
}

test "someone who is disabled is taken off their services" with scenarios, test_tabs {
  play(() => {
    tab = new_town().editor.open_tab("/people")
    expect tab.texts(css("tbody td"))[..4] == ["ann", "ann@example.com", "Service staff", "Parking"]
    tab.click("Change ann@example.com")
    tab.click("Disable")
    expect tab.texts(css("tbody td"))[2..4] == ["Service staff Disabled", "Choose a service"]
    tab.visit("/editor")
    expect tab.is_visible("Give this service some staff")
  })
}

test "someone who is enabled again isn't put back on their services" with scenarios {
  play(() => {
    town = new_town()
    for is_disabled in [true, false] {
      town.editor.send(Server.people.set_disabled(town.ann_id, is_disabled))
    }

    expect signed_in("ann").send(Server.desk.my_services()).is_empty()
  })
}
